.toolbar { display: flex; flex-wrap: wrap; align-items: center; gap: 0.35rem }
.progress { flex: 1 0 5rem; font: 700 0.9rem/1.1 var(--font-typed); color: var(--faded) }
.progress strong { display: block; color: var(--red-ink) }
.ghost:disabled { background: none; opacity: 0.45 }

@media (orientation: landscape) {
  .toolbar {
    position: sticky;
    top: 0;
    z-index: 1;
    align-content: center;
    height: var(--toolbar-above);
    margin: -0.4rem -0.5rem;
    padding: 0 0.5rem;
    background: var(--cream);
  }
}

@media (max-width: 64rem) {
  .toolbar { gap: 0 }
  .progress { font-size: 0.75rem }
}

@media (max-width: 48rem) and (orientation: landscape) {
  .toolbar { justify-content: space-between }

  /* The toolbar's height is fixed, so the tally can't wrap, and shrinks with the window. At 1.85vw,
     "8 of 8 journeys settled 12 memories disagree" just fits in the narrowest, of 568 pixels. */
  .progress { flex-basis: 100%; font-size: min(0.75rem, 1.85vw); line-height: 1.1rem; white-space: nowrap }
  .progress strong { display: inline }
}
