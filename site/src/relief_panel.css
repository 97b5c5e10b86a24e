.next { display: flex; flex-wrap: wrap; gap: .5rem }

.stop {
  display: flex;
  flex: 1 1 17rem;
  align-items: center;
  gap: .75rem;
  padding: .625rem .875rem;
  border: 1px solid var(--border);
  border-radius: var(--radius);
}

.stop:first-child {
  border-color: var(--relief);
  background: color-mix(in srgb, var(--relief) 9%, var(--card));
}

.stop div { display: grid; line-height: 1.3 }
b { font-size: 1.125rem }
small { color: var(--muted-foreground) }
