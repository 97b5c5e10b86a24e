.reliefs { --line-color: color-mix(in srgb, var(--muted) 50%, var(--card)) }

.nobody {
  position: sticky;
  left: var(--label-width);
  width: fit-content;
  padding-inline: .75rem;
  color: var(--muted-foreground);
  line-height: var(--line-height);
}

.swatch { flex: none; width: 1.5rem; height: .375rem; border-radius: 1rem; background: var(--relief) }

.duty {
  --inset: .375rem;

  border: 1px solid var(--relief);
  border-radius: .3rem;
  background: color-mix(in srgb, var(--relief) 14%, var(--card));
}

.routes {
  position: absolute;
  top: 0;
  left: var(--label-width);
  z-index: 2;
  width: calc(100% - var(--label-width));
  max-width: none;
  height: 100%;
  pointer-events: none;
}

polyline {
  fill: none;
  stroke: var(--relief);
  stroke-width: 1.5;
  stroke-dasharray: 0 4;
  stroke-linecap: round;
  vector-effect: non-scaling-stroke;
}

.walk { stroke-width: 2; stroke-dasharray: none }
