.dossier { display: flex; flex-direction: column; gap: 0.75rem; max-width: 62rem; padding: 1.25rem 1.75rem 2rem }
.brief { font: 1.08rem/1.4 var(--font-heading) }
.cards { display: grid; grid-template-columns: repeat(auto-fill, minmax(max(min(18.5rem, 100%), 40%), 1fr)); gap: 0.9rem }

/* Notes to the player stay in sight however far the cards are scrolled. */
.slips { position: sticky; bottom: 0.75rem; z-index: 2; outline: none; --slip-room: calc(100dvh - var(--picture-above) - 1.5rem) }

@media (max-width: 56rem) {
  .dossier { padding: 0.75rem }
  .brief { font-size: 1rem }
}
