.advice {
  display: flex;
  align-items: center;
  gap: 0.75rem;
  padding: 0.6rem 1.1rem;
  border-bottom: 1px solid var(--border);
  background: var(--muted);
}

p { flex: 1; min-width: 0; margin: 0; }
code { font-weight: 700; }
small { display: block; }
