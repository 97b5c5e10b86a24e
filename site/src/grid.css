.sheet {
  --label-width: 10.5rem;
  --line-height: 2.25rem;
  --minute-width: 0px;
  --faint-rule: color-mix(in srgb, var(--border) 40%, transparent);

  overflow-x: auto;
  isolation: isolate;
  border: 1px solid var(--border);
  border-radius: var(--radius);
}

@media (max-width: 72rem) {
  .sheet { --minute-width: var(--narrow-minute-width) }
}

@media (max-width: 48rem) {
  .sheet { --label-width: 7rem }
}

.lines {
  position: relative;
  min-width: calc(var(--label-width) + var(--length) * var(--minute-width));
}

.plaza { position: relative }
.overlay { position: absolute; inset: 0 0 0 var(--label-width); z-index: 4; pointer-events: none }

.past {
  border-right: 2px solid var(--destructive);
  background: color-mix(in srgb, var(--background) 40%, transparent);
}

.ruler { --line-height: 1.75rem; --line-color: var(--muted); --line-edge: 0; font-weight: 600 }
.hour { padding: .3rem .375rem; font-size: .75rem; font-variant-numeric: tabular-nums }
.windows { --line-height: 1.5rem; color: var(--muted-foreground) }
.office { color: var(--muted-foreground) }

/* A long crossing is painted like a road's center line. */
.far { --line-edge: 2px dashed #d9a514 }
.own { --line-color: color-mix(in srgb, var(--primary) 7%, var(--card)) }

.crossing {
  position: absolute;
  top: -.55rem;
  left: calc(100% + .25rem);
  white-space: nowrap;
  padding-inline: .25rem;
  border-radius: .25rem;
  background: #f5c542;
  color: #2b2100;
  font-size: .625rem;
  line-height: 1rem;
}

.number {
  flex: none;
  width: 1.5rem;
  border-radius: .3rem;
  background: #0a6b47;
  color: #fff;
  line-height: 1.5rem;
  text-align: center;
}

.own .name { font-weight: 700 }
.vacant .name { color: var(--muted-foreground) }
.vacant .number { background: var(--muted); color: var(--muted-foreground) }

/* A break that's being moved lets presses through to the times under it. */
.moving { opacity: .45; pointer-events: none }
.moving :global(.placed) { z-index: 0 }
