.parts-table { max-height: calc(100dvh - 14.5rem); overflow-wrap: normal }
.parts-table :global(td.wrap) { min-width: 0 }
button + small { display: block }
button { text-align: start; white-space: normal }

@media print {
  .parts-table :global(tr) { break-inside: avoid }
}
