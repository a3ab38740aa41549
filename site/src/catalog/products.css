.products {
  display: grid;
  grid-template-columns: repeat(auto-fill, minmax(min(18rem, 100%), 1fr));
  gap: 1rem;
}

.product {
  display: flex;
  flex-direction: column;
  gap: 1rem;

  & > * { margin-block: 0 }
  & h3 { font-size: 1.05rem }
  & > header { display: flex; justify-content: space-between; align-items: start }
  & > button { align-self: start; margin-block-start: auto }
  & hgroup p { font-size: 0.85rem }
}

.version {
  padding-inline-start: 0.75rem;
  border-inline-start: 3px solid var(--exported);

  &.is-past { border-color: var(--border); color: var(--muted-foreground) }
  & h4, & li { display: flex; justify-content: space-between; gap: 1rem }
  & h4, & h4 button { font-size: 0.8rem; font-weight: 500; color: var(--muted-foreground) }
  & ul { margin: 0.25rem 0 0; padding: 0; font-variant-numeric: tabular-nums }
}
