h1 :global(.badge) { font-family: var(--font-sans); letter-spacing: 0; vertical-align: middle }

.verdict {
  display: grid;
  gap: 1rem;

  & p { max-width: none; font-size: 1.1rem }
  & :global(.lot-bar) { height: 1.5rem }
}

.account {
  display: grid;
  gap: 0;
  font-variant-numeric: tabular-nums;

  & > div { display: flex; justify-content: space-between; padding-block: 0.35rem }
  & dt, & dd { margin: 0; color: inherit; font: inherit }
  & > div:last-child { border-top: 1px solid var(--input); font-weight: 600 }
  & .remaining { box-shadow: inset 0 0 0 1px var(--input) }
}

@media print {
  .screen-only { display: none }
}
