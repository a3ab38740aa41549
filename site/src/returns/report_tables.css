.sheet table { width: 100%; white-space: nowrap }
.sheet tfoot > tr > * { font-weight: 600; color: inherit }

@media screen {
  .sheet { overflow-x: auto }
}
