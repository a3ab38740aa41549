.sheet table { width: 100%; white-space: nowrap }
.sheet tfoot > tr > * { font-weight: 600; color: inherit }
.mark { display: block; font-weight: 600 }

@media screen {
  .sheet { overflow-x: auto }
}

/* Paper can't scroll, so the type is smaller and names wrap, to leave room for the figures. */
@media print {
  .sheet table { font-size: 0.75rem; white-space: normal }
  .sheet :is(th, td, small) { font-size: inherit }
  .sheet :is(th, td) { padding-inline: 0.3rem }
  .sheet .name { min-width: 5rem; overflow-wrap: anywhere }
  .sheet tfoot { display: table-row-group }
}
