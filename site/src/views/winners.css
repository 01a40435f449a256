.panel { overflow: hidden; }
p { margin: 0; overflow-wrap: anywhere; }
header, .property, .caveat, .nothing, .left-out, .still-read { padding: 0.7rem clamp(0.7rem, 2vw, 1.1rem); }
.property, .caveat, .nothing { border-top: 1px solid var(--border); }
h2 code { font-size: 1.05rem; }
.caveat, .origin, .from { color: var(--muted-foreground); font-size: 0.85rem; }
.panel > button { margin: 0 clamp(0.7rem, 2vw, 1.1rem) 0.7rem; }

.screen { display: flex; flex-wrap: wrap; align-items: center; gap: 0.4rem 0.6rem; margin-top: 0.6rem; }
.screen .input { width: 7rem; }
.screen p { flex: 1 1 14rem; font-size: 0.9rem; }

.left-out, .still-read { background: var(--warning-soft); }
:is(.left-out, .still-read) ul { margin: 0.25rem 0 0; padding-inline-start: 1.1rem; }
:is(.left-out, .still-read) small { display: block; color: inherit; }

.property { display: grid; grid-template-columns: minmax(0, 1fr); gap: 0.3rem; }
.property button { justify-self: start; }
h3 { margin: 0; }
h3 code { font-size: 0.95rem; font-weight: 700; }
.unset { padding-inline: 0.5rem; }
.unless { padding-inline: 0.5rem; color: var(--warning); font-weight: 600; }

.contender {
  display: grid;
  grid-template-columns: 3.9rem minmax(0, 1fr);
  align-items: baseline;
  padding: 0.35rem 0.5rem;
  border-radius: 0.4rem;
  background: var(--tone-soft);
}

[data-role="winner"] { --tone: var(--success); --tone-soft: var(--success-soft); }
[data-role="favorite"] { --tone: var(--primary-text); --tone-soft: var(--selected); }
[data-role="threat"] { --tone: var(--warning); --tone-soft: var(--warning-soft); }
[data-role="loser"] { --tone: var(--destructive); --tone-soft: transparent; }
[data-role="ruled_out"] { --tone: var(--muted-foreground); --tone-soft: transparent; }

.role-label { color: var(--tone); font-size: 0.78rem; }
.declaration { font-weight: 700; }
[data-role="loser"] .declaration, [data-role="ruled_out"] .declaration { font-weight: 400; }
.from code { margin-inline-end: 0.25rem; color: var(--foreground); }
.why { font-size: 0.9rem; }
