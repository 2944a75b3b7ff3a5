.centered-panel {
  grid-area: trace;
  padding: 0.8rem 1.25rem;
  overflow-y: auto;
  border-top: 1px solid var(--edge);
  outline: none;
  background: var(--panel);
}

header { display: flex; flex-wrap: wrap; align-items: center; gap: 0.5rem 1.25rem; margin-bottom: 0.4rem; }
h2 { min-width: 4.75rem; margin: 0; font-size: 1.3rem; }
.marks { display: flex; flex-wrap: wrap; gap: 0.4rem; }
.marks button { border-radius: 99px; }
.marks button::before { content: ""; width: 8px; height: 8px; border-radius: 50%; background: var(--status); }
.marks [aria-pressed="true"] { border-color: var(--status); background: var(--status); color: var(--stage); }
.marks [aria-pressed="true"]::before { background: var(--stage); }
.sides { margin: 0 0 0 auto; }
.shown-side { margin: 0; padding: 0; }
