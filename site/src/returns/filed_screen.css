hgroup { overflow-wrap: anywhere }
h1 :global(.badge) { font-family: var(--font-sans); letter-spacing: 0; vertical-align: middle }

@media print {
  .screen-only { display: none }
}
