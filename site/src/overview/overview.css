.totals {
  display: grid;
  grid-template-columns: 1.35fr repeat(4, 1fr);
  gap: 0.75rem;

  & > div {
    display: grid;
    grid-template-rows: auto minmax(2.3rem, auto);
    align-content: start;
    align-items: center;
    gap: 0.15rem;
    padding: 0.9rem 1.1rem;
    border: 1px solid var(--border);
    border-radius: var(--radius);
    background: var(--card);
  }

  & dt { font-size: 0.85rem; font-weight: 600; color: inherit }
  & dd { margin: 0; font-size: 0.8rem; color: var(--muted-foreground) }
  & dt + dd { font-size: 1.45rem; font-weight: 600; font-variant-numeric: tabular-nums; color: inherit }
  & .payment { color: inherit; font-variant-numeric: tabular-nums }
  & .at-risk dt + dd { font-size: 2rem; line-height: 1.15 }
  & .at-risk:not(.is-zero) { border-color: var(--at-risk); background: var(--warning-soft); color: var(--warning) }
  & .overdue:not(.is-zero) { color: var(--destructive) }
}

@media (max-width: 60rem) {
  .totals {
    grid-template-columns: 1fr 1fr;

    & .at-risk { grid-column: 1 / -1 }
    & dt + dd { font-size: 1.15rem }
  }
}
