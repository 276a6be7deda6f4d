.details { display: flex; flex-direction: column; height: 100%; font-size: 0.9rem; overflow-wrap: anywhere }
header { padding: 0.8rem 1.1rem 0.4rem }
nav { min-height: 1.3rem; font-size: 0.8rem; color: var(--muted-foreground) }
nav button { font-size: inherit }
h2 { margin: 0; font-size: 1.5rem; letter-spacing: -0.02em }
.empty { display: grid; justify-items: center; gap: 0.5rem }
.about { margin: 0 }
.tab-row { flex: none; margin: 0; padding-inline: 1.1rem }
.body { flex: 1; margin: 0; min-height: 0; padding: 0.9rem 1.1rem 1.5rem; overflow: auto }

@media print {
  .details { display: block; height: auto }
  .tab-row { display: none }
  .body { overflow: visible; padding-bottom: 0 }
}
