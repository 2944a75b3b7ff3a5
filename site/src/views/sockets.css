.sockets { display: grid; grid-template-columns: repeat(auto-fill, minmax(9.5rem, 1fr)); gap: 0.7rem; margin: 0.8rem 0; }
.sockets :global(label) { margin: 0; font-size: 0.8rem; }
input, select { width: 100%; min-width: 0; }
.plugged { color: var(--line); }
.plugged select { border-color: var(--line); color: var(--foreground); }
footer { display: flex; flex-wrap: wrap; align-items: center; justify-content: space-between; gap: 0.5rem; }
