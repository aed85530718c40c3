svg { display: block; width: 100%; max-width: 28rem; margin-inline: auto; overflow: visible; }
line { stroke: var(--rule); }
line:first-of-type { stroke: var(--muted-foreground); }
text { fill: var(--muted-foreground); font-size: 11px; text-anchor: middle; }
.up text:not(.label) { text-anchor: end; }
.label { fill: var(--foreground); }
circle { fill: var(--damage); }
.newest { fill: white; stroke: var(--damage); stroke-width: 3px; }
