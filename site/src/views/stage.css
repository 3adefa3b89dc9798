.stage {
  container: stage / inline-size;
  position: sticky;
  top: 0;
  z-index: 3;
  display: flex;
  flex-direction: column;
  gap: 0.75rem;
  height: 100dvh;
  padding: 1.25rem 1.5rem;
  color: var(--cream);
  background: radial-gradient(circle at 50% 40%, #27504a, var(--night) 75%);
  --ring: var(--brass);
}

header { display: flex; align-items: end; justify-content: space-between; gap: 0.75rem }
h1 { font: 700 clamp(1rem, 2vw, 2.2rem)/1.1 var(--font-sans); letter-spacing: 0.08em; text-transform: uppercase; color: var(--brass) }
h1 small { display: block; font: italic 0.75em var(--font-heading); letter-spacing: 0; text-transform: none; color: var(--cream) }

header :global([role=tablist]) { flex: none; --border: #ffffff30; --foreground: var(--brass) }
header :global([role=tab]) { color: #b5c7c1 }
header :global([role=tab][aria-selected=true]) { color: var(--brass) }

.picture { flex: 1; min-height: 0; margin: 0; padding: 0 }
.picture :global(svg) { display: block; width: 100%; height: 100% }

.crank { display: flex; align-items: center; gap: 0.5rem }
.crank input { flex: 1; min-width: 0; accent-color: var(--brass) }
.crank button { flex: none; border-radius: 50%; color: inherit; background: none; border-color: #ffffff40 }
.crank button:hover { border-color: var(--brass) }
.crank .play { color: var(--night); background: var(--brass) }

.clock {
  padding: 0.1rem 0.6rem;
  border: 1px solid #6b5636;
  border-radius: 4px;
  font: 700 1.5rem var(--font-typed);
  color: #ffdf8e;
  background: #0d1c1b;
}

@media (max-width: 56rem) {
  .stage { gap: 0.3rem; padding: 0.4rem 0.75rem 0.5rem }
  h1 { font-size: 0.95rem }
  .crank { gap: 0.25rem }
  .clock { font-size: 1.15rem }
}

@container stage (max-width: 17rem) {
  header, header :global([role=tablist]) { gap: 0.5rem }
  header :global([role=tab]), h1 { font-size: 0.85rem }
  .crank { gap: 0 }
  .clock { padding-inline: 0.2rem; font-size: 0.95rem }
}

@media (max-width: 56rem) and (orientation: portrait) {
  .stage { height: var(--picture-above); box-shadow: 0 2px 10px #0006 }
}
