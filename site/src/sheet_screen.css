.sheet-page {
  display: grid;
  grid-template-columns: minmax(0, 1fr);
  align-content: start;
  gap: 1rem;
  width: 100%;
  max-width: 110rem;
  margin-inline: auto;
  padding: 1rem clamp(.75rem, 2vw, 1.75rem) 3rem;
}
