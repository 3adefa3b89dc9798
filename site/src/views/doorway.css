.doorway { display: flex; align-items: center; gap: 0.5rem; min-height: 2.25rem; outline: none }
p { flex: 1; font: italic 1.05rem var(--font-heading); text-align: center; color: #c9d6cf }

.who { display: flex; align-items: center; gap: 0.5rem; font: 700 1.2rem var(--font-heading); --portrait-size: 2rem }

button { color: var(--cream); background: none; border: 1px solid var(--brass) }
button:hover:enabled { color: var(--night); background: var(--brass) }
button:disabled { opacity: 0.35 }
.end { margin-left: auto }

@media (max-width: 56rem) {
  p { font-size: 0.88rem }
}
