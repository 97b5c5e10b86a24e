.short { gap: .375rem; padding-block: .5rem }
p { margin: 0 }

/* However many are short, this takes two rows and a glimpse of a third, so the grid stays in view. */
ol {
  display: grid;
  grid-template-columns: repeat(auto-fill, minmax(13rem, 1fr));
  gap: .25rem;
  max-height: 5.75rem;
  margin: 0;
  padding: 0;
  overflow-y: auto;
  font-size: .8125rem;
  list-style: none;
}

li {
  display: flex;
  align-items: center;
  justify-content: space-between;
  gap: .5rem;
  margin: 0;
  padding: .25rem .5rem;
  border-radius: var(--radius);
  background: var(--muted);
}

.facts { display: grid; line-height: 1.15; overflow-wrap: anywhere }
.facts small { color: var(--muted-foreground); font-size: .6875rem }
.stretch { flex: none; font-weight: 600 }
