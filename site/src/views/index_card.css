/* Cards that are side by side share their rows, so opening one's notes doesn't move the other's fields. */
.index-card {
  display: grid;
  grid-template: subgrid / minmax(0, 1fr);
  grid-row: span 4;
  gap: 0;
  padding: 0.7rem 0.85rem 0.5rem;
  border-top: 4px solid var(--coat);
  border-radius: 3px;
  --clear-above: max(4rem, var(--toolbar-above) + 1.2rem);
  scroll-margin: var(--clear-above) 0 10rem;
  background: var(--paper);
  box-shadow: 0 1px 2px #4a3a1a40, 0 4px 12px #4a3a1a14;
}

/* Whatever gets the focus is scrolled clear of the toolbar, and of the slips as far as there's room.
   With margins that outgrew the window, the browser could leave it anywhere. */
.index-card :global(:is(select, button)) {
  --room-below: calc(100dvh - var(--picture-above) - var(--clear-above) - var(--control-height) - 0.5rem);
  scroll-margin: var(--clear-above) 0 min(16rem, var(--room-below));
}

header { display: flex; align-items: center; gap: 0.65rem; padding-bottom: 0.5rem; border-bottom: 1px solid #e2a9a0 }
h3 { font: 700 1.3rem/1.1 var(--font-heading); color: var(--coat) }
.route { font-size: 0.8rem; line-height: 1.3; color: var(--faded) }
ul { margin: 0.3rem 0 0.5rem; padding: 0; list-style: none }
.objection { font-size: 0.85rem; line-height: 1.3; color: var(--red-ink) }
.picked { outline: 2px solid var(--coat) }
