/* Each field is as wide as its longest choice, so on a narrow card the destination takes a line of its own. */
.fields { display: flex; flex-wrap: wrap; align-content: start; gap: 0.3rem }

label { flex: 1 0 auto; gap: 0.1rem; font-size: 0.68rem; letter-spacing: 0.08em; text-transform: uppercase; color: var(--faded) }

select {
  width: 100%;
  padding-inline: 0.4rem 1.4rem;
  font: 700 0.95rem var(--font-sans);
  color: #1c3f8a;
  background-color: white;
}

select.blank { color: var(--faded); border-style: dashed; background-color: transparent }
