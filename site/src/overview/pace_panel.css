.pace > p, .safe { font-size: 0.85rem }
.list { max-height: 9.5rem; overflow-y: auto }
.list li { min-height: 0; padding-block: 0.35rem }
.list b { font-variant-numeric: tabular-nums }
.what-if { display: grid; gap: 0.5rem; padding: 1rem }
.safe { color: var(--muted-foreground) }
