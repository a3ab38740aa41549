/* A card is never narrower than its figure, and moves to the next row if there's no room for that. */
.totals {
  display: flex;
  flex-wrap: wrap;
  gap: 0.75rem;

  & > div {
    flex: 1;
    min-width: min-content;
    display: grid;
    grid-template-rows: auto minmax(2.3rem, auto);
    align-content: start;
    align-items: center;
    gap: 0.15rem;
    padding: 0.9rem 1.1rem;
    border: 1px solid var(--border);
    border-radius: var(--radius);
    background: var(--card);
  }

  & dt { font-size: 0.85rem; font-weight: 600; color: inherit }
  & dd { margin: 0; font-size: 0.8rem; color: var(--muted-foreground) }
  & dt + dd { font-size: 1.45rem; font-weight: 600; font-variant-numeric: tabular-nums; color: inherit }
  & .payment { color: inherit; font-variant-numeric: tabular-nums }
  & .at-risk { flex-grow: 1.4 }
  & .at-risk dt + dd { font-size: 2rem; line-height: 1.15 }
  & .at-risk:not(.is-zero) { border-color: var(--at-risk); background: var(--warning-soft); color: var(--warning) }
  & .overdue:not(.is-zero) { color: var(--destructive) }
}

@media (max-width: 60rem) {
  .totals {
    & > div { flex-basis: 40% }
    & .at-risk { flex-basis: 100% }
    & .at-risk dt + dd.is-long { font-size: min(2rem, 5.5vw) }
    & dt + dd { font-size: 1.15rem }
  }
}
