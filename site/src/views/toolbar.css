.toolbar { display: flex; flex-wrap: wrap; align-items: center; gap: 0.35rem }
.progress { flex: 1 0 11rem; font: 700 0.9rem var(--font-typed); white-space: nowrap; color: var(--faded) }
.ghost:disabled { background: none; opacity: 0.45 }
