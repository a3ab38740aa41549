@import "stet/look";

@palette { color: #0f5c63; gray: warm }

:root {
  --radius: 8px;
  --font-heading: "Iowan Old Style", "Palatino Linotype", Charter, Georgia, serif;

  /* Each fate of a unit has one color, in the bars, the chart and the totals. */
  --exported: light-dark(#17545b, #3f8f97);
  --held: light-dark(#4f9797, #4d8d8c);
  --scrapped: light-dark(#98938a, #77736c);
  --sold: light-dark(#7b62b3, #a48ee0);
  --on-track: light-dark(#8fcac4, #9bd6cf);
  --at-risk: light-dark(#eda12f, #f0ad45);
  --overdue: light-dark(#c8402f, #ee6e5c);
}

h1, h2, .brand { font-family: var(--font-heading) }
h1 { font-size: 1.9rem }
h2 { font-size: 1.25rem }
.history { --gap: 0 }

.part-exported { --part: var(--exported) }
.part-held { --part: var(--held) }
.part-scrapped { --part: var(--scrapped) }
.part-sold { --part: var(--sold) }
.part-on_track { --part: var(--on-track) }
.part-at_risk { --part: var(--at-risk) }
.part-overdue { --part: var(--overdue) }

.lot-bar {
  position: relative;
  z-index: 1;
  display: flex;
  gap: 1px;
  min-width: 9rem;
  height: 0.75rem;
  border-radius: 3px;
  overflow: hidden;
  print-color-adjust: exact;

  & > span { min-width: 2px; background: var(--part) }
}

.legend {
  display: flex;
  flex-wrap: wrap;
  gap: 0.25rem 1rem;
  margin: 0;
  padding: 0;
  list-style: none;
  font-size: 0.8rem;
  color: var(--muted-foreground);
}

.swatch {
  display: inline-block;
  width: 0.7rem;
  height: 0.7rem;
  margin-inline-end: 0.4rem;
  border-radius: 2px;
  background: var(--part);
  print-color-adjust: exact;

  [role=tab] > & { margin: 0 }
  &.ring { border: 2px solid var(--foreground); border-radius: 50% }
}

/* A permit may have many materials, and a troubled one mustn't be out of sight. */
@media (min-width: 40rem) {
  .stock [role=tablist] { flex-wrap: wrap }
}

.two-lines {
  display: grid;

  & small { color: var(--muted-foreground); font-weight: normal }
}

.row-buttons { display: inline-flex }
.add-buttons { --gap: 0.5rem }

/* The dialog hangs from the top, so that its fields stay put as the preview grows. */
.form-dialog { width: 36rem; margin-block-start: 6vh; max-height: 88vh }

.field { display: grid; gap: 0.25rem }
.field > * { margin: 0 }
.field:has(.field-error) .input { border-color: var(--destructive) }

.fields {
  display: grid;
  grid-template-columns: repeat(auto-fit, minmax(13rem, 1fr));
  align-items: start;
  gap: 0.9rem 1rem;

  & .whole-row { grid-column: 1 / -1 }
}

.preview {
  display: grid;
  gap: 0.35rem;
  margin: 0;
  padding: 0.75rem 1rem;
  border-radius: var(--radius);
  background: var(--secondary);
  font-size: 0.9rem;

  &:empty { display: none }
  & > div { display: flex; justify-content: space-between; align-items: baseline; gap: 1rem }
  & dt { color: var(--muted-foreground); font-weight: normal }
  & dd { margin: 0; font-weight: 600; font-variant-numeric: tabular-nums; text-align: end }
  & .is-short > * { color: var(--warning) }
}

.notice {
  display: flex;
  flex-wrap: wrap;
  align-items: center;
  justify-content: space-between;
  gap: 0.5rem 1rem;
  max-width: none;
  margin-block-end: 1rem;
  padding: 0.5rem 0.5rem 0.5rem 1rem;
  border-radius: var(--radius);
  background: var(--selected);
  font-size: 0.9rem;

  &.unmatched, &.waiting { background: var(--warning-soft); color: var(--warning) }
  &.unreadable { background: var(--destructive-soft); color: var(--destructive) }

  /* It stays in sight, since a change may be made far down a screen. */
  &.unsaved {
    position: sticky;
    top: 3.25rem;
    z-index: 3;
    border: 1px solid;
    background: linear-gradient(var(--destructive-soft) 0 0) var(--background);
    color: var(--destructive);

    & > span { flex: 1 1 16rem }
  }
}

@media (max-width: 40rem) {
  .add-buttons { display: grid; grid-template-columns: 1fr 1fr; width: 100% }
}

@media print {
  .notice, .history, .add-buttons { display: none }
}
