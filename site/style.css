@import "stet/look";

@palette { color: #17694a; gray: warm }

:root {
  --radius: 8px;
  --font-heading: "Iowan Old Style", Charter, Georgia, serif;
  --font-sans: -apple-system, "Segoe UI", Roboto, Helvetica, Arial, sans-serif;

  --desk: light-dark(#f4eee3, #1a1714);
  --paper: light-dark(#fffdf9, #26221d);
  --ink: light-dark(#29221a, #efe7da);
  --rule: light-dark(#e2d8c6, #433b31);

  --cardboard-light: #e6c08c;
  --cardboard: #d2a467;
  --cardboard-dark: #b5854b;
  --cardboard-edge: #6d4a21;

  /* Green is always a saving, amber a fee and red a refusal, so no carrier has those colors. */
  --saving: light-dark(#17694a, #74d6ab);
  --saving-wash: light-dark(#e5f3ea, #1c3329);
  --fee: light-dark(#8f5400, #f2bc5c);
  --fee-wash: light-dark(#fdeab8, #4d3d17);
  --refused: light-dark(#b3261e, #ff9a90);
  --refused-wash: light-dark(#f9d6d0, #552723);
}

html, body { background: var(--desk); color: var(--ink); }

[data-carrier="magpie"] { --carrier: light-dark(#2f55b8, #9cb5ff); }
[data-carrier="jackrabbit"] { --carrier: light-dark(#8d3596, #e2a2ea); }
[data-carrier="tortoise"] { --carrier: light-dark(#0c6b80, #72cfe3); }

.paper {
  background: var(--paper);
  border: 1px solid var(--rule);
  border-radius: 12px;
}

.eyebrow {
  margin: 0;
  color: var(--muted-foreground);
  font: 700 0.72rem/1.4 var(--font-sans);
  letter-spacing: 0.09em;
  text-transform: uppercase;
}
