/* The height is the same whatever is in it, so the picture holds still. */
.doorway { flex: none; display: flex; align-items: center; gap: 0.5rem; height: max(2.25rem, var(--control-height)); outline: none }
p { flex: 1; font: italic 1.05rem/1.1 var(--font-heading); text-align: center; color: #c9d6cf }

.who { flex: none; display: flex; align-items: center; gap: 0.5rem; font: 700 1.2rem var(--font-heading); --portrait-size: 2rem }

/* Where there's no room for a button's words on one line, they take two. */
button { flex: 0 1 auto; line-height: 1; white-space: normal; color: var(--cream); background: none; border: 1px solid var(--brass) }
button:hover:enabled { color: var(--night); background: var(--brass) }
button:disabled { opacity: 0.35 }
.end { margin-left: auto }

@media (max-width: 56rem) {
  p { font-size: 0.88rem }
}

@container stage (max-width: 26rem) {
  .doorway { gap: 0.3rem }
  button { padding-inline: 0.4rem; font-size: 0.88rem }
}
