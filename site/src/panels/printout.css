.printout { font-size: 0.9rem; overflow-wrap: anywhere; print-color-adjust: exact }
.printout :global(header) { padding: 0 }
h2 { margin: 0; font-size: 1.5rem; letter-spacing: -0.02em }
figure { margin: 0.6rem 0 1rem; font-size: 0.82rem; break-inside: avoid }
.picture { position: relative; max-width: 700px }
canvas { display: block; width: 100% }

@media screen {
  .printout { display: none }
}
