text { fill: var(--muted-foreground); font-size: 12px; }
.axis { stroke: var(--border); }
.zone { fill: var(--level); opacity: 0.08; }
.level-name { fill: var(--level); font-weight: 650; }
.boundary { fill: none; stroke: var(--level); stroke-dasharray: 3 3; }

.hatch { stroke: var(--hatch); stroke-width: 1.2; }
.thin { fill: url(#hatching); }
.thin-label { font-style: italic; }

.band { fill: var(--estimate); opacity: 0.2; }
.best { fill: none; stroke: var(--estimate); stroke-width: 1.8; }

.dot { fill: var(--level); transition: fill 150ms; }
.dot.moved { fill: var(--card); stroke: var(--level); stroke-width: 2; }
