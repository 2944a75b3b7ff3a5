text { text-anchor: middle; user-select: none; }

.pin { fill: white; pointer-events: none; }
.pin path { stroke: white; stroke-width: 1.5; }
.pin text { fill: var(--stage); font-size: 12px; font-weight: 700; }
.pin .note { font-size: 9.5px; font-weight: 400; }
.pin.fault { fill: var(--suspect-text); }
.ripple { fill: none; stroke: white; }

@media (prefers-reduced-motion: no-preference) {
  .ripple { animation: ripple 1.8s ease-out infinite; }
}

@keyframes ripple {
  to { transform: scale(2.6); opacity: 0; }
}
