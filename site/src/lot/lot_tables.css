.remedies > p { max-width: none }
.statement table { width: 100%; white-space: nowrap }

@media screen {
  .scrolls { overflow-x: auto }
}
