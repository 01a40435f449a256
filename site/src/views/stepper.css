.stepper { display: flex; flex-wrap: wrap; align-items: center; justify-content: space-between; gap: 0.5rem 1rem; }
.buttons { display: flex; gap: 0.4rem; }
.buttons button { border-color: var(--line); background: #0c1631; }
.buttons button:hover:enabled { background: #243a70; }

.play { min-width: 9rem; border: 0; background: #f0f4ff; color: #15244a; font-weight: 600; }
.play:hover { background: #cfdcff; }

.narration { flex: 1; margin: 0; color: var(--faint); text-align: center; overflow-wrap: anywhere; }

@media (width < 48rem) {
  .narration { order: 1; flex-basis: 100%; min-height: 2lh; }
}
