.diagram { display: flex; justify-content: safe center; overflow-x: auto; padding-bottom: 0.25rem; }

.compound {
  display: grid;
  grid-template-rows: auto 1fr;
  padding: 0.35rem;
  border: 1px dashed var(--line);
  border-radius: 0.75rem;
}

.compound.subject { border-style: solid; background: #ffffff0a; }

.role {
  padding: 0 0.3rem 0.15rem;
  color: var(--faint);
  font-size: 0.68rem;
  letter-spacing: 0.08em;
  text-align: center;
  text-transform: uppercase;
  white-space: nowrap;
}

.parts { display: flex; justify-content: center; gap: 0.15rem; }

.part, .combinator { display: flex; flex-direction: column; align-items: center; gap: 0; text-align: center; }

.part {
  flex: 1 1 auto;
  min-width: min-content;
  height: auto;
  padding: 0.5rem;
  border-radius: 0.5rem;
}

code { font-size: 1.3rem; font-weight: 600; }

.part code {
  width: max-content;
  max-width: 20rem;
  padding: 0.15rem 0.7rem;
  border: 1px solid var(--hue);
  border-radius: 0.4rem;
  background: color-mix(in srgb, var(--hue) 16%, #0c1631);
  color: var(--hue);
  white-space: normal;
}

.caption { font-size: 0.82rem; font-weight: 400; line-height: 1.3; white-space: normal; }

/* A caption takes its width from the part above it, and hangs from that by a leader line. */
.part .caption { width: 6rem; min-width: 100%; overflow-wrap: anywhere; }
.part .caption::before { content: ""; display: block; width: 1px; height: 0.6rem; margin: 0 auto 0.2rem; background: var(--hue); }

.combinator { flex: none; width: 5rem; padding: 2.1rem 0.5rem 0; color: var(--faint); }
.combinator code { color: #fff; }
