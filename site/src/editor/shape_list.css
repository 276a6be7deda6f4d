.shape { padding: 0.6rem; border: 1px solid var(--border); border-radius: var(--radius) }
.delete { justify-self: end }
