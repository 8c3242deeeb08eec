svg { display: block; width: 100%; max-width: 26rem; margin-inline: auto; overflow: visible; }
line { stroke: var(--rule); }
text { fill: var(--muted-foreground); font-size: 12px; text-anchor: middle; }
.price { fill: var(--ink); font-weight: 700; text-anchor: end; }
polyline { fill: none; stroke: var(--ink); stroke-width: 1.5; stroke-linejoin: round; }
circle { fill: var(--carrier); }
