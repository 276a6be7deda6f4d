.sheet, .chosen-part { display: grid; gap: 1.1rem }
.segmented { justify-self: start }
.copies { display: flex; flex-wrap: wrap; gap: 0.4rem 1rem }
.copies label { margin: 0 }
ul, ol { margin: 0; padding: 0; list-style: none }
p { margin: 0 }
small { color: var(--muted-foreground) }

h3 span { font-weight: 400 }
h3 small { float: inline-end; font: inherit; font-weight: 400; letter-spacing: 0; text-transform: none }

.tools { display: flex; flex-wrap: wrap; gap: 0.3rem }

.line { display: flex; justify-content: start; align-items: baseline; gap: 0.4rem; width: 100%; padding: 0.12rem 0; text-align: start }
.line b { min-width: 1.6rem; font-variant-numeric: tabular-nums; white-space: nowrap }
.line .badge { margin-inline-start: auto }
.uses b { color: var(--twin-text) }
.uses button:hover span { text-decoration: underline }

header { align-items: baseline; font-size: 0.8rem }
.entries li { display: flex; align-items: center; gap: 0.5rem; padding-inline-start: 0.6rem; border-inline-start: 3px solid var(--replaced) }
.entry { flex: 1; min-width: 0; padding-block: 0.15rem }
.entry b { font-weight: 550 }
.carried { display: block; color: var(--foreground); font-style: italic }

.step { display: flex; justify-content: start; align-items: start; gap: 0.65rem; width: 100%; padding: 0.4rem; border-radius: var(--radius); text-align: start }
.step:hover { background: var(--muted) }
.step[aria-current] { background: color-mix(in srgb, var(--current) 24%, transparent) }
ol { margin-inline: -0.4rem }
.replaces .balloon { border-color: var(--primary); background: var(--primary); color: var(--primary-foreground) }
.words { display: grid; min-width: 0 }
.instruction { font-weight: 550 }
.which { color: var(--foreground) }
.tool { margin-inline-end: 0.3rem; color: var(--foreground) }
.tool :global(svg) { display: inline; width: 0.9em; height: 0.9em; margin-inline-end: 0.25em; vertical-align: -0.1em }

@media print {
  .is-aside, .adding, header button, .entries :global(button) { display: none }
  h3 { break-after: avoid }
  ol { columns: 2 }
  ol li { break-inside: avoid }
  .step { display: flex }
  .replaces .balloon { print-color-adjust: exact }
}
