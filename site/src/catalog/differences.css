.differences {
  font-size: 0.9rem;

  & p { margin: 0; color: var(--muted-foreground) }
  & ul { margin: 0.25rem 0 0; padding: 0; font-variant-numeric: tabular-nums }
  & li { display: flex; justify-content: space-between; gap: 1rem; overflow-wrap: anywhere }
  & b { font-weight: 600; text-align: end }
}
