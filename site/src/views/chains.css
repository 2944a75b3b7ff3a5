.chain { display: grid; grid-template-columns: 6rem minmax(0, 1fr); padding: 0.5rem 0; }
h3 { display: flex; align-items: center; gap: 0.4rem; height: 3rem; margin: 0; color: var(--line); }
h3.onward { color: var(--muted-foreground); }
ol, ul { display: flex; flex-wrap: wrap; gap: 0.2rem 0; margin: 0; padding: 0; list-style: none; }
ul { column-gap: 1.2rem; }
li { display: flex; align-items: center; height: 3rem; margin: 0; }
.more { margin: 0 0.6rem; font-size: 0.8rem; }

.stop {
  display: flex;
  align-items: center;
  gap: 0.4rem;
  padding: 0.4rem 0.6rem;
  border: 1px solid #454d6e;
  border-radius: 8px;
  background: #232839;
  font-size: 0.875rem;
  font-weight: 600;
  white-space: nowrap;
}

button.stop:hover { border-color: white; }
button.stop:not(.unmarked)::before { content: ""; width: 8px; height: 8px; border-radius: 50%; background: var(--status); }
.stop[aria-pressed="true"] { background: #454d74; box-shadow: 0 0 0 2px white; }
.stop.suspect { border: 2px solid var(--suspect); }
.stop.missing { border-style: dashed; background: none; color: var(--muted-foreground); font-weight: 400; }

.cable { display: grid; grid-template-columns: 1fr auto; gap: 0; width: 4.5rem; padding: 0; border-radius: 6px; font-size: 0.7rem; line-height: 1.3; }
.cable:hover { background: #ffffff14; }
.plug { padding: 0 0.3rem; color: var(--muted-foreground); text-align: start; white-space: nowrap; }
.standing { grid-column: span 2; color: var(--muted-foreground); text-align: center; }

/* The side borders are the cable's two plugs. */
.cord {
  grid-column: span 2;
  height: 11px;
  border-inline: 9px solid var(--line);
  background: linear-gradient(var(--line) 0 0) center / 100% 3px no-repeat;
}

.cable.unknown .cord, .cable.dead .cord { opacity: 0.45; }
.cable.suspect .cord { --line: var(--suspect); }
.suspect > .standing, .dead > .standing { color: var(--suspect-text); font-weight: 700; }

.circuit { display: grid; gap: 0; margin-left: 0.25rem; padding: 0.15rem 0.1rem; border: 1px solid var(--line); border-radius: 6px; font-size: 0.7rem; line-height: 1.3; }
.circuit:hover { background: #ffffff14; }
.circuit .plug { grid-column: span 2; color: var(--foreground); font-weight: 600; text-align: center; }
.circuit.suspect { border: 2px solid var(--suspect); }
.onward-circuit { display: flex; align-items: center; height: 3rem; }

@media (max-width: 600px) {
  .chain { grid-template-columns: minmax(0, 1fr); }
  h3 { height: 1.8rem; }
}
