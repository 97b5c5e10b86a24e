form { max-width: none }
.lanes { columns: 19rem; column-gap: 2.5rem }

.lane {
  display: grid;
  grid-template-columns: 4rem 1fr 6rem;
  gap: .5rem;
  align-items: center;
  padding-bottom: .5rem;
  break-inside: avoid;
}

.lane input { width: 100% }
