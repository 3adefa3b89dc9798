.hint {
  display: flex;
  flex-wrap: wrap;
  align-items: start;
  justify-content: end;
  gap: 0.4rem;
  padding: 0.8rem 0.6rem 0.8rem 1rem;
  border: 1px solid #dcbf5c;
  background: var(--highlight);
  box-shadow: 0 6px 24px #2a200c55;
}

.words {
  flex: 1 1 16rem;
  display: grid;
  gap: 0.2rem;
  font: 1.04rem/1.3 var(--font-heading);

  /* In a small window a long hint scrolls, and leaves room for its buttons and its padding. */
  max-height: calc(var(--slip-room) - var(--control-height) - 2.15rem);
  overflow-y: auto;
}

h3 { font: 700 1.12rem var(--font-heading) }

/* The answer comes last, so the smallest windows get smaller words before they have to scroll. */
@media (max-width: 22rem), (max-height: 20rem) {
  .words, h3 { font-size: 0.9rem }
}
