.panel { display: flex; flex-direction: column; overflow: hidden; }

header {
  display: flex;
  flex-wrap: wrap;
  align-items: center;
  justify-content: space-between;
  gap: 0 1rem;
  padding: 0.2rem 1rem 0;
  border-bottom: 1px solid var(--border);
}

header :global([role="tablist"]) { margin: 0; border: 0; box-shadow: none; }
.tally { margin: 0.4rem 0; font-weight: 600; }

.contents { --code-min-height: 22rem; --code-max-height: 32rem; flex: 1; margin: 0; padding: 0.5rem; }
.elements { max-height: 32rem; border: 0; background: none; }

/* A deep tree is indented by less, which leaves room for each tag, its track and its verdict. */
.element :global(.tree-arrow) {
  --spare: calc(100% - 13rem - var(--pips) * 0.53rem);
  padding-inline-start: calc(0.25rem + var(--depth) * min(1rem, var(--spare) / var(--levels)));
}

.element { transition: background-color 0.25s; }
.start-tag { flex: 1; min-width: 0; overflow: hidden; text-overflow: ellipsis; white-space: nowrap; }
.start-tag code { margin-inline-end: 0.5rem; font-size: 0.8rem; }
.start-tag code span { color: var(--hue); transition: color 0.25s; }
.start-tag i { color: var(--muted-foreground); font-size: 0.78rem; }

.track { display: flex; flex: none; gap: 2px; margin-inline-start: 0.5rem; }
.track span { width: 0.4rem; height: 0.75rem; border-radius: 2px; background: var(--accent); transition: background-color 0.25s; }
.track [data-verdict="yes"] { background: var(--success-mark); }
.track [data-verdict="undecided"] { background: var(--warning-mark); }
.track [data-verdict="no"] { background: color-mix(in srgb, var(--destructive) 60%, transparent); }

@media (width < 30rem) {
  .element { --pips: 0; }
  .track { display: none; }
}

.standing { flex: none; min-width: 5rem; text-align: end; margin-inline-start: 0.5rem; color: var(--tone); font-size: 0.78rem; font-weight: 600; }

.element[data-standing] { background: var(--tone-soft); }
.element[data-standing="out"] code span { color: color-mix(in srgb, var(--hue) 30%, var(--muted-foreground)); }
.element[data-standing="out"] .standing { font-weight: 400; }
.element:hover { box-shadow: inset 0 0 0 1px var(--input); }
.element[aria-selected="true"] { box-shadow: inset 0 0 0 2px var(--primary); }
