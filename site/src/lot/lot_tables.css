.remedies > p { max-width: none }
.statement table { width: 100%; white-space: nowrap }

@media screen {
  .scrolls { overflow-x: auto }
}

/* On a phone, the kind of entry gives way to the figures. */
@media screen and (max-width: 40rem) {
  .statement table { font-size: 0.85rem }
  .statement tr > :nth-child(3) { display: none }
}
