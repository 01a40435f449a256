header { display: flex; flex-wrap: wrap; align-items: baseline; gap: 0.35rem 1rem; }
h1 { margin: 0; font-size: 1.75rem; }
header p { flex: 1 1 16rem; margin: 0; color: var(--muted-foreground); }
.row { align-self: center; }
