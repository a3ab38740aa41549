.chart {
  position: relative;
  height: 16rem;
  margin: 1.75rem 0 1.75rem max(3.5rem, var(--label-length) * 1ch);
  font-size: 0.75rem;
  font-variant-numeric: tabular-nums;
  color: var(--muted-foreground);
  direction: ltr;

  & > * { position: absolute; white-space: nowrap }
}

svg { width: 100%; height: 100% }

polygon {
  fill: var(--part);
  stroke: var(--background);
  stroke-width: 1;
  vector-effect: non-scaling-stroke;

  &:hover { filter: brightness(1.08) }
}

.grid-line {
  inset-inline: 0;
  border-top: 1px solid var(--border);

  & span { position: absolute; right: calc(100% + 0.5rem); translate: 0 -50% }
}

.month { top: calc(100% + 0.4rem); translate: -50% 0 }

.today {
  inset-block: -0.35rem 0;
  border-left: 1.5px solid var(--foreground);

  & span { position: absolute; bottom: 100%; translate: -50% 0; font-weight: 600; color: var(--foreground) }
}

.name {
  padding: 0 0.3rem;
  border-radius: 3px;
  translate: calc(-100% - 0.3rem) -50%;
  background: color-mix(in srgb, var(--background) 85%, transparent);
  color: var(--foreground);
  pointer-events: none;
}

.pin {
  width: 0.7rem;
  height: 0.7rem;
  border: 2px solid var(--foreground);
  border-radius: 50%;
  translate: -50% -50%;
  background: var(--part);
}
