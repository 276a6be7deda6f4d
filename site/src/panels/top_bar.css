.top-bar { display: flex; flex-wrap: wrap; align-items: center; gap: 0.4rem 1.5rem; padding: 0.5rem 0.9rem; border-bottom: 1px solid var(--border) }
h1 { display: flex; align-items: center; gap: 0.55rem; margin: 0; font-size: 1.15rem; letter-spacing: -0.02em }
h1 :global(svg) { width: 1.9rem; height: 1.9rem; padding: 0.38rem; border-radius: 0.5rem; background: var(--replaced); color: white }
.actions { display: flex; gap: 0.15rem; margin-inline-start: auto }
.alert { display: block; flex-basis: 100%; margin: 0 }
.alert p { margin: 0 0 0.5rem }

@media (max-width: 46rem) {
  .top-bar { column-gap: 0 }
  .segmented { order: 1; width: 100% }
  .segmented button { flex: auto }
  .actions { gap: 0 }
}

@media print {
  .top-bar { display: none }
}
