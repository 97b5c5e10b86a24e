.reliefs { --line-color: color-mix(in srgb, var(--muted) 50%, var(--card)) }

.nobody {
  position: sticky;
  left: var(--label-width);
  width: fit-content;
  padding-inline: .75rem;
  color: var(--muted-foreground);
  line-height: var(--line-height);
}

.swatch { flex: none; width: 1.5rem; height: .375rem; border-radius: 1rem; background: var(--relief) }

.duty {
  --inset: .375rem;

  border: 1px solid var(--relief);
  border-radius: .3rem;
  background: color-mix(in srgb, var(--relief) 14%, var(--card));
}
