.panel { --code-min-height: 8rem; --code-max-height: 28rem; display: grid; grid-template-columns: minmax(0, 1fr); padding: 0.5rem; }
h2 { padding: 0.25rem 0.6rem 0.6rem; }

@media (width < 56rem) {
  .panel { --code-min-height: 5rem; --code-max-height: 14rem; }
}
