.stats { margin: 0 }

.request {
  display: flex;
  align-items: center;
  justify-content: space-between;
  gap: .75rem;
  padding: .5rem .75rem;
  border: 1px solid #e0ad1f;
  border-radius: var(--radius);
  background: rgb(245 197 66 / .17);
}

.request p { max-width: none; margin: 0 }
