/* A long selector wraps as text does, so that no step is ever out of sight. */
.diagram { display: flex; flex-wrap: wrap; justify-content: center; row-gap: 0.6rem; }

.compound {
  display: grid;
  grid-template-rows: auto 1fr;
  padding: 0.35rem;
  border: 1px dashed var(--line);
  border-radius: 0.75rem;
}

.compound.subject { border-style: solid; background: #ffffff0a; }

.role {
  padding: 0 0.3rem 0.15rem;
  color: var(--faint);
  font-size: 0.68rem;
  letter-spacing: 0.08em;
  text-align: center;
  text-transform: uppercase;
  white-space: nowrap;
}

.parts { display: flex; flex-wrap: wrap; justify-content: center; gap: 0.15rem; }

.part, .combinator { display: flex; flex-direction: column; align-items: center; gap: 0; text-align: center; }

.part {
  flex: 1 1 auto;
  min-width: min-content;
  height: auto;
  padding: 0.5rem;
  border-radius: 0.5rem;
}

code { font-size: 1.3rem; font-weight: 600; }
.crowded { --caption-width: 4.25rem; }
.crowded code { font-size: 1rem; }

.part code {
  width: max-content;
  max-width: 20rem;
  padding: 0.15rem 0.7rem;
  border: 1px solid var(--hue);
  border-radius: 0.4rem;
  background: color-mix(in srgb, var(--hue) 16%, #0c1631);
  color: var(--hue);
  white-space: normal;
}

.caption { font-size: 0.82rem; font-weight: 400; line-height: 1.3; white-space: normal; }

/* A caption takes its width from the part above it, and hangs from that by a leader line. */
.part .caption { width: var(--caption-width, 6rem); min-width: 100%; overflow-wrap: anywhere; }
.part .caption::before { content: ""; display: block; width: 1px; height: 0.6rem; margin: 0 auto 0.2rem; background: var(--hue); }

.combinator { flex: none; width: 5rem; padding: 2.1rem 0.5rem 0; color: var(--faint); }
.combinator code { color: #fff; }

.start { display: flex; flex: none; flex-direction: column; width: 5rem; margin-inline-start: 0.5rem; padding: 2rem 0.5rem calc(0.85rem + 1px); border-radius: 0.5rem; text-align: center; }
.number { margin-bottom: 0.2rem; color: var(--faint); font-size: 0.72rem; }

.part, .start { transition: opacity 0.25s, background-color 0.25s; }
.part:disabled { opacity: 1; cursor: default; }
.part:hover:enabled, .start:hover { background: #ffffff12; }
.part[aria-current], .start[aria-current] { background: #ffffff1c; box-shadow: inset 0 0 0 1px #ffffff70; }
[aria-current] .number { color: #fff; font-weight: 700; }
.waiting { opacity: 0.5; }
.waiting .survivors { visibility: hidden; }

.survivors { display: grid; gap: 0.15rem; width: 0; min-width: 100%; margin-top: auto; padding-top: 0.2rem; }
.bar { display: flex; flex-direction: column; justify-content: end; height: 1.75rem; border-bottom: 1px solid var(--line); }
.bar span { min-height: 2px; }
.sure { background: #8fb0ff; }
.unsure { background: repeating-linear-gradient(135deg, var(--warning) 0 3px, transparent 3px 5px); }

.left { font-size: 0.78rem; font-weight: 600; }
.left b { color: var(--warning); }
.none-left .left { color: var(--destructive); }

/* On a phone the selector runs down the screen, so the steps climb it. */
@media (width < 48rem) {
  .diagram { flex-flow: column; row-gap: 0; }
  .part { flex-basis: 0; }
  .part code { max-width: 16rem; font-size: 1.05rem; }
  .bar { height: 1rem; }
  .combinator { flex-direction: row; justify-content: center; gap: 0.5rem; width: auto; padding: 0.1rem; }
  .combinator :global(svg) { rotate: 90deg; }
  .start { align-self: center; width: 8rem; margin: 0.4rem 0 0; padding: 0.3rem 0.5rem; }
}
