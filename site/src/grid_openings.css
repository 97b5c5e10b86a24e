.opening { --inset: .25rem; z-index: 1; padding-inline: .5px }

button { display: block; width: 100%; height: 100%; min-height: 0; padding: 0; border-radius: 2px }
button:hover { outline: 2px solid var(--foreground) }
.best button { background: var(--best) }
.open button { background: var(--open); box-shadow: inset 0 0 0 1px var(--best) }

.selection {
  --inset: .0625rem;

  z-index: 4;
  border: 2.5px solid var(--foreground);
  border-radius: .35rem;
  box-shadow: inset 0 0 0 1.5px var(--background);
  pointer-events: none;
}

.refused { border-color: var(--destructive); border-style: dashed }

.window {
  --inset: .125rem;

  padding-inline: .375rem;
  overflow: hidden;
  border: 2px solid var(--best);
  border-bottom: 0;
  border-radius: .3rem .3rem 0 0;
  background: var(--open);
  color: var(--foreground);
  font-size: .6875rem;
  font-weight: 600;
  line-height: 1.1rem;
  text-overflow: ellipsis;
  white-space: nowrap;
}
