.panel { display: flex; flex-direction: column; overflow: hidden; }
.empty { margin: auto; }
p { margin: 0; overflow-wrap: anywhere; }

header { padding: 0.75rem 1.1rem; border-bottom: 1px solid var(--border); background: var(--tone-soft); }
header[data-standing="out"] { --tone: var(--destructive); --tone-soft: var(--destructive-soft); }
h2 code { margin-inline-end: 0.25rem; font-size: 1.05rem; }
h2 span { color: var(--tone); }
.summary { margin-top: 0.15rem; font-size: 0.95rem; }

ol { display: grid; grid-template-columns: auto fit-content(30%) minmax(0, 1fr); margin: 0; padding: 0.4rem 0.5rem 0.6rem; }

li {
  display: grid;
  grid-column: 1 / -1;
  grid-template-columns: subgrid;
  align-items: baseline;
  gap: 0.75rem;
  margin: 0;
  padding: 0.4rem 0.6rem;
}

li + li { border-top: 1px solid var(--border); }
.fatal { border-color: transparent; border-radius: 0.5rem; box-shadow: inset 0 0 0 1px var(--destructive); }

.number, .search, .reason { color: var(--muted-foreground); }
.test { color: var(--hue); font-weight: 700; }

.attempts { display: grid; justify-items: start; gap: 0.15rem; }
.attempt { display: flex; align-items: baseline; gap: 0.4rem; }
.attempt code { font-size: 0.82rem; font-weight: 600; }
