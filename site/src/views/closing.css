.closing {
  position: relative;
  display: flex;
  flex-wrap: wrap;
  align-items: center;
  gap: 0.9rem 1.5rem;
  padding: 1rem 1.25rem;
  overflow: hidden;
  border: 1px solid var(--rule);
  background: var(--paper);
  box-shadow: 0 6px 24px #2a200c55;
}

.stamp {
  padding: 0.3rem 0.7rem;
  border: 5px double;
  border-radius: 6px;
  font: 700 1.4rem var(--font-typed);
  text-transform: uppercase;
  color: var(--red-ink);
  rotate: -6deg;
}

.report { flex: 1 1 16rem; display: grid; gap: 0.6rem }
.report p { padding-right: 1.75rem; font: 1.1rem/1.3 var(--font-heading) }
.away { position: absolute; top: 0.25rem; right: 0.25rem }

/* If it still doesn't fit, it's the foot that has to be scrolled to, and not the way out. */
@media (max-width: 34rem), (max-height: 30rem) {
  .closing { gap: 0.6rem 1rem; max-height: var(--slip-room); padding: 0.75rem; overflow-y: auto }
  .stamp { font-size: 1.1rem }
  .report p { font-size: 1rem }
  .row { --gap: 0.3rem }
  .row button { padding-inline: 0.4rem; font-size: 0.85rem }
}

@media (prefers-reduced-motion: no-preference) {
  .stamp { animation: thump 0.3s 0.15s ease-in backwards }
}

@keyframes thump {
  from { scale: 3; opacity: 0 }
}
