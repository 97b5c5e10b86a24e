.swaps {
  --inset: .375rem;

  z-index: 2;
  border-radius: .3rem;
  background: color-mix(in srgb, var(--relief) 38%, var(--card));
}

.away { --inset: .25rem; z-index: 3 }

button {
  display: block;
  width: 100%;
  height: 100%;
  min-height: 0;
  padding: 0;
  overflow: hidden;
  border-radius: .25rem;
  background: var(--relief);
  color: var(--background);
  font-size: .75rem;
  font-weight: 700;
  text-align: center;
}

button:hover { background: var(--relief); filter: brightness(1.15) }
.asked { box-shadow: 0 0 0 1.5px var(--card), 0 0 0 4px #f0a800 }
.late:not(:focus-visible) { outline: 2.5px solid var(--late); outline-offset: 1.5px }
