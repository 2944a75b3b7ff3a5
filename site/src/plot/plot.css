.plot {
  grid-area: plot;
  display: grid;
  grid-template: auto minmax(0, 1fr) / minmax(0, 1fr);
  min-height: 0;
  background: radial-gradient(ellipse at 55% 120%, #1d2140, var(--stage) 70%);
}

@media (max-width: 959px) {
  .plot { grid-template-rows: auto 66vw; }
}

svg { display: block; width: 100%; height: 100%; }

.wire { fill: none; stroke: var(--line); stroke-linecap: round; }
.wire .core { stroke-width: 1.5; opacity: 0.45; }
.wire .halo { stroke: transparent; stroke-width: 11; }
.wire.traced .core { stroke-width: 3; opacity: 1; }
.wire.suspect .core { opacity: 1; }
.wire.suspect .halo { stroke: var(--suspect); opacity: 0.6; }
.wire.loose circle { fill: var(--stage); stroke-width: 1.5; }
