.handle { fill: var(--card); stroke: var(--foreground); stroke-width: 3; outline: none; }
.handle.held, .handle:focus { fill: var(--foreground); }
.handle:focus-visible { fill: var(--estimate); r: 9px; }
