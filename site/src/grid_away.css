.tally { --line-height: 1.5rem; color: var(--muted-foreground) }

.count {
  --inset: .125rem;

  border-inline: .5px solid var(--card);
  background: color-mix(in srgb, var(--foreground) 10%, var(--card));
  color: var(--foreground);
  font-size: .6875rem;
  line-height: 1.2rem;
  text-align: center;
}

.full { background: #f5c542; color: #2b2100; font-weight: 700 }
.bands { position: absolute; inset: 0 0 0 var(--label-width); pointer-events: none }

.band {
  padding: .125rem .375rem;
  overflow: hidden;
  border-inline: 1px solid #e0ad1f;
  background: rgb(245 197 66 / .17);
  color: light-dark(#6b4e00, #f5d67b);
  font-size: .6875rem;
  font-weight: 700;
  line-height: 1.2;
}
