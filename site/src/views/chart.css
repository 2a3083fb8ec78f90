.chart { display: block; width: 100%; user-select: none; touch-action: none; }
.can-grab { cursor: grab; }
.grabbing { cursor: grabbing; }
.can-grab .curve, .grabbing .curve { stroke-width: 4; }
.curve { fill: none; stroke: var(--foreground); stroke-width: 3; stroke-linejoin: round; }

.legend { display: flex; flex-wrap: wrap; gap: 0.2rem 1.25rem; margin: 0; padding: 0; color: var(--muted-foreground); font-size: 0.8rem; }
.legend li { display: flex; align-items: center; gap: 0.45rem; margin: 0; }
.legend li::before { content: ""; width: 1.4rem; height: 0.8rem; border-radius: 2px; }
.legend .for-curve::before { height: 3px; background: var(--foreground); }
.legend .for-moved::before { width: 0.6rem; height: 0.6rem; border: 2px solid; border-radius: 50%; }
.for-thin::before { background: var(--hatching); box-shadow: 0 0 0 1px var(--hatch); }

.for-band::before {
  background:
    linear-gradient(var(--estimate) 0 0) center / 100% 2px no-repeat,
    color-mix(in srgb, var(--estimate) 22%, transparent);
}
