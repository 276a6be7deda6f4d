.editor { display: grid; gap: 1.5rem }
.editor :global(section) { display: grid; grid-template-columns: minmax(0, 1fr); gap: 0.55rem }
.editor :global(:is(h3, p)) { margin: 0 }
.editor :global(label) { gap: 0.15rem 0.45rem; min-width: 0; font-size: 0.8rem }
.editor :global(input:invalid) { border-color: var(--destructive) }

.editor :global(.fields) {
  display: grid;
  grid-template-columns: repeat(3, minmax(0, 1fr));
  align-items: end;
  gap: 0.5rem;
}

.editor :global(.fields :is(input:not([type=checkbox]), [role=combobox])) { width: 100%; min-width: 0 }
.editor :global(.double) { grid-column: span 2 }

.editor :global(.picker) { display: grid; grid-template-columns: 3.6rem minmax(0, 1fr); align-items: baseline; column-gap: 0.5rem }
.editor :global(.picker > span) { font-size: 0.8rem; font-weight: 500 }
