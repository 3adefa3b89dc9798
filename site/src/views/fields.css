.fields { display: grid; grid-template-columns: 4.7rem 3.5rem minmax(0, 1fr); gap: 0.4rem }

label { gap: 0.1rem; font-size: 0.68rem; letter-spacing: 0.08em; text-transform: uppercase; color: var(--faded) }

select {
  width: 100%;
  min-width: 0;
  padding-inline: 0.55rem 1.5rem;
  font: 700 0.95rem var(--font-sans);
  color: #1c3f8a;
  background-color: white;

  /* A field that gets the focus is scrolled clear of the toolbar and the slips. */
  scroll-margin: 4rem 0 16rem;
}

select.blank { color: var(--faded); border-style: dashed; background-color: transparent }
