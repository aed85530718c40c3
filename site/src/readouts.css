.entropy { color: var(--forward); }
.damage { color: var(--damage); }
.same { color: #9be83c; }

dl { display: grid; grid-template-columns: 1fr auto; gap: 0.35rem 1rem; margin: 0; }
dt { color: var(--muted-foreground); font-weight: 400; }
dd { margin: 0; text-align: right; font-family: ui-monospace, monospace; }

figure { margin: 0; }
figcaption { display: flex; justify-content: space-between; margin-top: 0.35rem; }
svg { display: block; width: 100%; overflow: visible; background: linear-gradient(var(--rule) 1px, #0c1020 0) top / 100% 25%; }
polygon { fill: currentColor; opacity: 0.16; }
polyline { fill: none; stroke: currentColor; stroke-width: 2px; vector-effect: non-scaling-stroke; }

.disturbances { display: grid; align-content: center; min-width: 11rem; min-height: 2lh; line-height: 1.2; }
