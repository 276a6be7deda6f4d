.picker { display: grid; grid-template-columns: 3.6rem minmax(0, 1fr); align-items: baseline; column-gap: 0.5rem }
span { font-size: 0.8rem; font-weight: 500 }
