.help { width: min(42rem, 100vw - 2rem); max-width: none; background: var(--paper) }
header { display: flex; align-items: center; justify-content: space-between }
h2 { font: 700 1.6rem var(--font-heading) }
h3 { margin: 1rem 0 0; font: 700 0.78rem var(--font-sans); letter-spacing: 0.1em; text-transform: uppercase; color: var(--red-ink) }
p, ul { margin: 0.3rem 0 0; font: 1.05rem/1.35 var(--font-heading) }
