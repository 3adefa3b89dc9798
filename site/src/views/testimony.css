.memory {
  display: flex;
  gap: 0.45rem;
  margin: 0 -0.35rem;
  padding: 0.25rem 0.35rem;
  border-radius: 3px;
  font: 1.04rem/1.25 var(--font-heading);
}

.mark { flex: none; color: #9c8f78 }
.fits { color: var(--faded) }
.fits .mark { color: var(--green-ink) }
.clashes { background: #fbe3dc }
.clashes .mark { color: var(--red-ink) }
.fits :global(svg), .clashes :global(svg) { stroke-width: 3.5 }
.cited { color: var(--ink); background: var(--highlight) }
