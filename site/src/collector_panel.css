.tickets { display: flex; flex-wrap: wrap; gap: .5rem }
.tickets > :global(.lane-menu) { width: 9rem; height: auto; font-size: 1rem; font-weight: 700 }

.ticket {
  display: flex;
  flex: 1 1 17rem;
  align-items: center;
  gap: .5rem;
  padding: .5rem .625rem;
  border: 1px solid var(--border);
  border-radius: var(--radius);
}

.picking {
  border-color: var(--primary);
  background: color-mix(in srgb, var(--primary) 7%, var(--card));
  box-shadow: 0 0 0 1px var(--primary);
}

.facts { display: grid; flex: 1; line-height: 1.25 }
.facts small { color: var(--muted-foreground) }
.facts .relief { color: var(--relief); font-weight: 600 }
.alert { max-width: none; margin: 0 }
