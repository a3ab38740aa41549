.remedies > p { max-width: none }
.statement table { width: 100%; white-space: nowrap }

@media screen {
  .scrolls { overflow-x: auto }
}

/* Paper can't scroll, so names wrap to leave room for the figures. */
@media print {
  .statement td:is(:nth-child(2), :nth-child(3)) { white-space: normal; overflow-wrap: anywhere }
  .statement td:nth-child(2) { min-width: 11rem }
  .remedies :global(tbody tr > :first-child) { overflow-wrap: anywhere }
}

/* On a phone, the kind of entry gives way to the figures. */
@media screen and (max-width: 40rem) {
  .statement table { font-size: 0.85rem }
  .statement tr > :nth-child(3) { display: none }
}
