.toolbar { display: flex; flex-wrap: wrap; align-items: center; gap: 0.35rem }
.progress { flex: 1 0 11rem; font: 700 0.9rem/1.1 var(--font-typed); white-space: nowrap; color: var(--faded) }
.progress strong { display: block; color: var(--red-ink) }
.ghost:disabled { background: none; opacity: 0.45 }

@media (orientation: landscape) {
  .toolbar { position: sticky; top: 0; z-index: 1; margin: -0.4rem -0.5rem; padding: 0.4rem 0.5rem; background: var(--cream) }
}

@media (max-width: 56rem) {
  .toolbar { gap: 0 }
  .progress { flex-basis: 5rem; font-size: 0.75rem; white-space: normal }
}
