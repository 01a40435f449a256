.panel { display: grid; gap: 1rem; padding: 1.1rem clamp(0.75rem, 2vw, 1.25rem); }
hgroup p { max-width: 44rem; }

.sides { display: grid; grid-template-columns: repeat(auto-fit, minmax(min(100%, 26rem), 1fr)); gap: 1.5rem 2.5rem; }
.side { display: flex; flex-direction: column; gap: 0.6rem; }
.side p { margin: 0; }

.name { display: flex; align-items: center; gap: 0.75rem; min-height: 2.4rem; font-weight: 600; }
.name code, .name input { flex: 1; min-width: 0; font: 400 0.95rem var(--font-code); }
.name input::placeholder { font-family: var(--font-sans); }

dl { display: grid; grid-template-columns: repeat(3, minmax(0, 1fr)); gap: 0 0.5rem; margin: 0; }

dl > div {
  display: grid;
  grid-row: span 3;
  grid-template-rows: subgrid;
  padding: 0.7rem 0.4rem;
  border-radius: 0.6rem;
  background: color-mix(in srgb, var(--hue) 8%, transparent);
  text-align: center;
}

.deciding { box-shadow: inset 0 0 0 2px var(--hue); }

dt b { display: block; color: var(--hue); text-transform: capitalize; }
dd { margin: 0; }

.count { color: var(--hue); font: 700 2.6rem / 1.3 var(--font-heading); font-variant-numeric: lining-nums; }

.points { display: flex; flex-wrap: wrap; place-content: start center; gap: 0.25rem; min-height: 1.5rem; }
.points code { padding: 0.1rem 0.4rem; border-radius: 0.3rem; background: var(--card); color: var(--hue); font-size: 0.8rem; }

.remark, .vacant { color: var(--muted-foreground); }
.remark code { color: var(--foreground); }
.outcome, .scope code { font-weight: 600; }

.vacant {
  display: grid;
  flex: 1;
  place-content: center;
  padding: 1.5rem;
  border: 1px dashed var(--input);
  border-radius: 0.6rem;
  text-align: center;
}

.score-link { display: flex; align-items: center; gap: 0.25rem; color: var(--faint); text-decoration: none; }
.score-link:hover { color: #fff; }
.score-link b:first-of-type { margin-inline-start: 0.4rem; }

.score-link b {
  min-width: 2.1rem;
  padding: 0.3rem;
  border-radius: 0.4rem;
  background: color-mix(in srgb, var(--hue) 16%, #0c1631);
  color: var(--hue);
  font: 700 1.25rem var(--font-code);
  text-align: center;
}
