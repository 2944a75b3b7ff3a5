.bar { display: flex; flex-wrap: wrap; align-items: center; gap: 0.4rem 0.7rem; padding: 0.6rem 1.25rem 0; font-size: 0.82rem; }
.segmented { flex-wrap: wrap; }
button { font-size: inherit; }
button[aria-pressed="true"] { background: var(--status, #dfe3f5); color: var(--stage); }
.legend { display: flex; gap: 1rem; margin: 0 0 0 auto; padding: 0; color: var(--muted-foreground); list-style: none; }
.legend li { display: flex; align-items: center; gap: 0.4rem; margin: 0; }
.legend li::before { content: ""; width: 1.1rem; height: 3px; border-radius: 4px; background: var(--line); }
.legend .suspected::before { height: 8px; background: var(--suspect); }

@media (max-width: 600px) {
  .segmented { display: grid; grid-template-columns: 1fr 1fr; order: 1; width: 100%; }
}
