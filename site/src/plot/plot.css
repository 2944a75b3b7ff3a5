.plot {
  grid-area: plot;
  display: grid;
  grid-template: auto minmax(0, 1fr) / minmax(0, 1fr);
  min-height: 0;
  background: radial-gradient(ellipse at 55% 120%, #1d2140, var(--stage) 70%);
}

@media (max-width: 959px) {
  .plot { grid-template-rows: auto 66vw; }
}

/* The zoom buttons go in the left corner, since the distros fill the right one. */
.frame :global(div:has(> button)) { inset: auto auto 0.6rem 1.25rem; }

svg { display: block; width: 100%; height: 100%; }
text { text-anchor: middle; user-select: none; }

.wire { fill: none; stroke: var(--line); stroke-linecap: round; }
.wire .core { stroke-width: 1.5; opacity: 0.45; }
.wire .halo { stroke: transparent; stroke-width: 11; }
.wire.traced .core { stroke-width: 3; opacity: 1; }
.wire.suspect .core { opacity: 1; }
.wire.suspect .halo { stroke: var(--suspect); opacity: 0.6; }
.wire.loose circle { fill: var(--stage); stroke-width: 1.5; }

.device { cursor: pointer; outline: none; }
.target { fill: transparent; stroke-width: 1.5; }
.device:hover .target { fill: #ffffff0d; }
.device.centered .target { fill: #ffffff12; stroke: #ffffffa0; }
.device:focus-visible .target { stroke: white; stroke-width: 3; }

.body { fill: #232839; stroke: #566080; stroke-width: 1.5; }
.device.suspect .body { stroke: var(--suspect); stroke-width: 3.5; }
.yoke { fill: none; stroke: #6f799b; stroke-width: 3; stroke-linecap: round; }
.socket { fill: var(--stage); stroke: var(--line); stroke-width: 1.2; }
.breaker rect { fill: var(--stage); stroke: #566080; }
.breaker text { fill: #f1f3fb; font-size: 11px; font-weight: 600; }
.breaker.narrow text { font-size: 7px; letter-spacing: -0.6px; }
.breaker.suspect rect { fill: var(--suspect); stroke: var(--suspect); }
.breaker.suspect text { fill: var(--stage); }
.display, .lens { fill: #444c68; transition: fill 0.3s; }
.beam { opacity: 0; pointer-events: none; transition: opacity 0.5s; }

/* A name that needs more than three lines runs on into the gap under its device. */
foreignObject { overflow: visible; }
.caption { display: flex; flex-direction: column; align-items: center; justify-content: center; min-height: 100%; text-align: center; line-height: 1.1; user-select: none; }
.name { color: #f1f3fb; font-size: 14px; font-weight: 600; overflow-wrap: anywhere; text-wrap: balance; }
.name.long { font-size: 11.5px; }
.state { color: var(--status, #939bb8); font-size: 11.5px; white-space: nowrap; }

.working .beam { opacity: 1; }
.working .lens { fill: #fffbe8; }
.working .display, .unresponsive .display { fill: var(--status); }
.unresponsive .lens, .unpowered .lens, .unpowered .display { fill: #05060a; stroke: #444c68; }
.unpowered .body { fill: #0e1019; }

.pin { fill: white; pointer-events: none; }
.pin path { stroke: white; stroke-width: 1.5; }
.pin text { fill: var(--stage); font-size: 12px; font-weight: 700; }
.pin .note { font-size: 9.5px; font-weight: 400; }
.pin.fault { fill: var(--suspect-text); }
.ripple { fill: none; stroke: white; }

@media (prefers-reduced-motion: no-preference) {
  .ripple { animation: ripple 1.8s ease-out infinite; }
}

@keyframes ripple {
  to { transform: scale(2.6); opacity: 0; }
}
