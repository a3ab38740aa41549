.part-arrival { --part: var(--on-track) }
.kind { white-space: nowrap }
.contents { min-width: min(14rem, 40vw) }
.chips { display: flex; flex-wrap: wrap; gap: 0.25rem }

.chip {
  padding: 0.1rem 0.45rem;
  border: 1px solid var(--border);
  border-radius: 4px;
  background: var(--card);
  color: var(--muted-foreground);
  font-size: 0.78rem;
  text-decoration: none;

  & b { color: var(--foreground); font-weight: 600 }
  &:is(a):hover { border-color: var(--ring) }
  &.unmatched { border-color: var(--at-risk); background: var(--warning-soft); color: var(--warning) }
}
