@import "stet/look";

@palette { color: #2f54c9; gray: cool }

:root {
  --font-heading: "Iowan Old Style", "Palatino Linotype", Palatino, Georgia, serif;
  --font-code: ui-monospace, "SF Mono", "Cascadia Mono", Menlo, Consolas, "DejaVu Sans Mono", monospace;

  /* Each column of a specificity has a hue. Green, amber and red are kept for verdicts. */
  --ids: light-dark(#b0206f, #ff9fd2);
  --classes: light-dark(#0a64a8, #85d2ff);
  --types: light-dark(#6740c4, #c9b5ff);
}

html, body { background: light-dark(#f5f3ee, #0e1118); }

h2 { margin: 0; font-family: var(--font-heading); font-size: 1.4rem; }

.panel { min-width: 0; border: 1px solid var(--border); border-radius: 0.9rem; background: var(--card); }

code {
  padding: 0;
  border: 0;
  background: none;
  font-family: var(--font-code);
  font-variant-ligatures: none;
  overflow-wrap: anywhere;
}

.notice { margin: 0; padding: 0.4rem 0.75rem; border-radius: 0.4rem; background: var(--warning-soft); }
.notice code { font-weight: 700; }

[data-column] { --hue: light-dark(#566074, #c6d0e4); }
[data-column="ids"] { --hue: var(--ids); }
[data-column="classes"] { --hue: var(--classes); }
[data-column="types"] { --hue: var(--types); }

[data-standing] { --tone: var(--muted-foreground); --tone-soft: transparent; }
[data-standing="candidate"] { --tone: var(--primary-text); --tone-soft: var(--selected); }
[data-standing="match"] { --tone: var(--success); --tone-soft: var(--success-soft); }
[data-standing="undecided"] { --tone: var(--warning); --tone-soft: var(--warning-soft); }
[data-standing="just-out"] { --tone: var(--destructive); --tone-soft: var(--destructive-soft); }
