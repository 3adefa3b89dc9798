.closing {
  display: flex;
  flex-wrap: wrap;
  align-items: center;
  gap: 0.9rem 1.5rem;
  padding: 1rem 1.25rem;
  overflow: hidden;
  border: 1px solid var(--rule);
  background: var(--paper);
  box-shadow: 0 6px 24px #2a200c55;
}

.stamp {
  padding: 0.3rem 0.7rem;
  border: 5px double;
  border-radius: 6px;
  font: 700 1.4rem var(--font-typed);
  text-transform: uppercase;
  color: var(--red-ink);
  rotate: -6deg;
}

.report { flex: 1 1 16rem; display: grid; gap: 0.6rem }
.report p { font: 1.1rem/1.3 var(--font-heading) }

@media (prefers-reduced-motion: no-preference) {
  .stamp { animation: thump 0.3s 0.15s ease-in backwards }
}

@keyframes thump {
  from { scale: 3; opacity: 0 }
}
