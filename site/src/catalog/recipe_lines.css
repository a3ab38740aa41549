.recipe-lines > button { justify-self: start }

.line {
  display: grid;
  grid-template-columns: 3fr 2fr auto;
  align-items: start;
  gap: 0.5rem;

  & > div { display: grid; grid-template-columns: minmax(0, 1fr) }
}
