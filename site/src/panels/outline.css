.outline { display: flex; flex-direction: column; gap: 0.6rem; height: 100%; padding: 0.75rem 0.6rem 0.4rem }
.parts { flex: 1; min-height: 0; border: 0; font-size: 0.875rem }
.found { display: grid }
