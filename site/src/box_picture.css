svg { display: block; width: 100%; max-width: 27rem; margin: auto; overflow: visible; }
polygon { stroke-linejoin: round; }

.cardboard { stroke: var(--cardboard-edge); filter: drop-shadow(0 6px 6px rgb(60 35 0 / 0.2)); }
.cardboard [data-face="top"] { fill: var(--cardboard-light); }
.cardboard [data-face="front"] { fill: var(--cardboard); }
.cardboard [data-face="flank"] { fill: var(--cardboard-dark); }
.see-through { fill-opacity: 0.18; filter: none; }
.goods { stroke: #252c36; }
.goods [data-face="top"] { fill: #a9b8cc; }
.goods [data-face="front"] { fill: #7487a1; }
.goods [data-face="flank"] { fill: #52637a; }
.tape { fill: var(--cardboard-edge); opacity: 0.28; }
.sticker { fill: #fffdf9; opacity: 0.9; }
.offcut { fill: #4fd6a0; fill-opacity: 0.55; stroke: #0b5538; stroke-dasharray: 4 3; stroke-width: 1.2; }
.see-through + .offcut { fill-opacity: 0.28; }

text { fill: var(--ink); font-size: 14px; font-weight: 700; text-anchor: end; }
[data-edge="width"] { text-anchor: start; }
.after { fill: var(--saving); }
