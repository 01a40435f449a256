.blueprint {
  --line: #4c6499;
  --faint: #adbbdb;
  padding: clamp(0.75rem, 2vw, 1.25rem);
  border-radius: 0.9rem;
  color: #f0f4ff;
  background:
    linear-gradient(#ffffff08 1px, transparent 1px) 0 0 / 1.25rem 1.25rem,
    linear-gradient(90deg, #ffffff08 1px, transparent 1px) 0 0 / 1.25rem 1.25rem,
    #15244a;
}

.blueprint, .drawing { display: grid; grid-template-columns: minmax(0, 1fr); gap: 0.75rem; }

.entry { display: flex; flex-wrap: wrap; align-items: center; gap: 0.4rem 0.9rem; }
.entry label { color: var(--faint); }

.entry input {
  flex: 1 1 18rem;
  height: 2.9rem;
  border-color: var(--line);
  background: #0c1631;
  font: clamp(1rem, 2vw, 1.25rem) var(--font-code);
  font-variant-ligatures: none;
}

.choice { max-width: min(32rem, 55vw); overflow: hidden; text-overflow: ellipsis; }

.sentence {
  margin: 0;
  font: clamp(1rem, 2.5vw, 1.15rem) / 1.4 var(--font-heading);
  text-align: center;
  text-wrap: balance;
  overflow-wrap: anywhere;
}

.doubt { margin: 0; padding: 0.4rem 0.75rem; border-radius: 0.4rem; background: #ffc65c1c; }
.doubt b { color: var(--warning); }
