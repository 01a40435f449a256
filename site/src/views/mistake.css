.mistake {
  padding: 0.75rem 1rem;
  border: 1px solid color-mix(in srgb, var(--destructive) 45%, transparent);
  border-radius: 0.5rem;
  background: var(--destructive-soft);
}

code { font-size: 1.1rem; white-space: pre-wrap; }
p { margin: 0.35rem 0 0; }

mark { border-radius: 0.15rem; background: var(--destructive-fill); color: var(--destructive-foreground); }
mark:empty::after { content: " "; }
