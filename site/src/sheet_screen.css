.sheet-page {
  display: grid;
  grid-template-columns: minmax(0, 1fr);
  align-content: start;
  gap: 1rem;
  width: 100%;
  padding: 1rem var(--gutter) 3rem;
}

.columns { --gap: 1rem; align-items: start }
