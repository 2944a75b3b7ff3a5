aside {
  grid-area: verdict;
  padding: 1.25rem;
  overflow-y: auto;
  overflow-wrap: anywhere;
  border-left: 1px solid var(--edge);
  outline: none;
  background: var(--panel);
}

.foremost, .particulars { outline: none; }
.whereabouts { display: none; }

@media (max-width: 959px) {
  aside { display: contents; }
  .foremost, .particulars { padding: 0 1.25rem 1rem; background: var(--panel); }

  /* There's room for a long question or remedy, so that the plot stays put while lamps are marked on it. */
  .foremost { grid-area: foremost; min-height: 29rem; padding-top: 1.1rem; }
  .particulars { grid-area: verdict; }
  .whereabouts { display: inline; }
}

h2 { margin: 0; color: var(--suspect-text); font-size: 1.6rem; }
h2.calm { color: inherit; }
h3 { margin: 1.4rem 0 0.4rem; }
ul { margin: 0; padding: 0; list-style: none; }
.heading { display: flex; align-items: baseline; justify-content: space-between; font-size: 0.85rem; }
.summary, .symptoms { margin: 0.2rem 0 0.4rem; color: var(--muted-foreground); }
.sample { margin: -0.6rem 0 0; height: 1.2rem; color: var(--muted-foreground); font-size: 0.8rem; }
h2:first-child { margin-top: 0.6rem; }
.steps { display: grid; gap: 0.8rem; margin-top: 1rem; padding-left: 1.2rem; color: var(--muted-foreground); }
.steps strong { color: var(--foreground); }
.loose-ends { margin-top: 1.2rem; }

.suspects button { display: flex; justify-content: start; align-items: center; gap: 0.6rem; width: 100%; padding: 0.3rem 0.4rem; border-radius: 6px; text-align: start; }
.suspects button:hover { background: #ffffff10; }
.suspects :global(svg) { flex: none; color: var(--line); }

.log li { display: flex; align-items: center; gap: 0.6rem; padding-left: 0.6rem; font-size: 0.875rem; }
.log span { flex: 1; padding: 0.25rem 0; line-height: 1.25; }
.findings li::before { content: ""; flex: none; width: 7px; height: 7px; border-radius: 50%; background: #7be6a4; }
.findings .trouble::before { background: var(--suspect); }
