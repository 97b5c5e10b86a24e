.invite {
  display: grid;
  grid-template-columns: repeat(auto-fit, minmax(12rem, 1fr));
  align-items: end;
  max-width: none;
}

.invite > button { align-self: end }
