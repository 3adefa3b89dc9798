.notes { display: flex; flex-direction: column; gap: 0.35rem; margin-top: 0.4rem }
.bar { display: flex; align-items: start; gap: 0.4rem }
.remarks { flex: 1; display: grid; align-content: center; min-width: 0; min-height: 2.25rem }
.opener { flex: none; min-height: 2.25rem; color: var(--faded) }
.opener[aria-expanded=true] { color: var(--ink); background: var(--cream) }

.summary { display: flex; flex-wrap: wrap; gap: 0.1rem 0.2rem; font: italic 0.88rem/1.15 var(--font-heading); color: var(--faded) }
.summary span { padding: 0 0.25rem; border-radius: 3px; color: var(--ink); background: var(--cream) }

fieldset { display: block; min-width: 0; margin: 0; padding: 0; border: 0 }
legend { margin: 0 0 0.1rem; padding: 0; font: 500 0.68rem var(--font-sans); letter-spacing: 0.08em; text-transform: uppercase; color: var(--faded) }

.choices { display: grid; grid-template-columns: repeat(var(--columns), minmax(0, 1fr)); gap: 0.2rem; font-size: 0.88rem }

.choice {
  position: relative;
  min-width: 0;
  min-height: 2rem;
  padding: 0.15rem 0;
  border: 1px solid transparent;
  font: 400 1em/1.1 var(--font-sans);
  white-space: normal;
  color: var(--faded);
  background: none;
  box-shadow: none;
  touch-action: manipulation;
}

/* "Missed" always gets a line of its own. */
.destination .choice { padding-inline: max(0px, 50% - 2.5em); font-size: 0.78rem }

.remaining { border-color: var(--faded); font-weight: 700; color: var(--ink); background: white }
.dimmed { border: 1px dashed #b3a68d; font-style: italic }
.struck { background: var(--cream) }

/* A line through the text alone would be lost in an E or an H. */
.struck::after { content: ""; position: absolute; inset: 50% 12% auto; border-top: 2px solid var(--red-ink); rotate: -20deg }
