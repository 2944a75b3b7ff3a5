text { text-anchor: middle; user-select: none; }

.device { cursor: pointer; outline: none; }
.target { fill: transparent; stroke-width: 1.5; }
.device:hover .target { fill: #ffffff0d; }
.device.centered .target { fill: #ffffff12; stroke: #ffffffa0; }
.device:focus-visible .target { stroke: white; stroke-width: 3; }

.body { fill: #232839; stroke: #566080; stroke-width: 1.5; }
.device.suspect .body { stroke: var(--suspect); stroke-width: 3.5; }
.yoke { fill: none; stroke: #6f799b; stroke-width: 3; stroke-linecap: round; }
.socket { fill: var(--stage); stroke: var(--line); stroke-width: 1.2; }
.breaker rect { fill: var(--stage); stroke: #566080; }
.breaker text { fill: #f1f3fb; font-size: 11px; font-weight: 600; }
.breaker.narrow text { font-size: 7px; letter-spacing: -0.6px; }
.breaker.suspect rect { fill: var(--suspect); stroke: var(--suspect); }
.breaker.suspect text { fill: var(--stage); }
.display, .lens { fill: #444c68; transition: fill 0.3s; }
.beam { opacity: 0; pointer-events: none; transition: opacity 0.5s; }

/* A name that needs more than three lines runs on into the gap under its device. */
foreignObject { overflow: visible; }
.caption { display: flex; flex-direction: column; align-items: center; justify-content: center; min-height: 100%; text-align: center; line-height: 1.1; user-select: none; }
.name { color: #f1f3fb; font-size: 14px; font-weight: 600; overflow-wrap: anywhere; text-wrap: balance; }
.name.long { font-size: 11.5px; }
.state { color: var(--status, #939bb8); font-size: 11.5px; white-space: nowrap; }

.working .beam { opacity: 1; }
.working .lens { fill: #fffbe8; }
.working .display, .unresponsive .display { fill: var(--status); }
.unresponsive .lens, .unpowered .lens, .unpowered .display { fill: #05060a; stroke: #444c68; }
.unpowered .body { fill: #0e1019; }
