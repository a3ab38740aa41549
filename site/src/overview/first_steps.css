.steps {
  display: grid;
  grid-template-columns: repeat(auto-fit, minmax(16rem, 1fr));
  gap: 1rem;
  padding: 0;
  counter-reset: step;

  & li { display: grid; justify-items: start; align-content: space-between; gap: 0.75rem; margin: 0 }
  & h2 { display: flex; flex-wrap: wrap; align-items: center; gap: 0.5rem }
  & p { color: var(--muted-foreground) }
  & .badge { font-family: var(--font-sans) }

  & li::before {
    counter-increment: step;
    content: counter(step);
    font: 600 2.5rem/1 var(--font-heading);
    color: var(--primary-text);
  }
}
