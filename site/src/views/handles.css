.handle { fill: var(--card); stroke: var(--foreground); stroke-width: 3; outline: none; }
.handle.held, .handle:focus { fill: var(--foreground); }
.handle:focus-visible { fill: var(--estimate); r: 9px; }

.invitation circle { fill: var(--foreground); stroke: var(--foreground); stroke-opacity: 0.15; stroke-width: 12; }
.invitation text { fill: var(--foreground); font-size: 13px; font-weight: 650; }

@media (prefers-reduced-motion: no-preference) {
  .invitation circle { animation: beckon 0.9s ease-in-out 6 alternate; }
}

@keyframes beckon {
  to { stroke-width: 24; }
}
