@import "stet/look";

@palette { color: #1f5fa8; gray: warm }

/* Each view's own styles are beside it in src/. These are the ones that they share. */
:root {
  --font-size: 15px;
  --font-math: "Iowan Old Style", Charter, Cambria, "Times New Roman", serif;
  --font-heading: var(--font-math);
  --margin: clamp(1rem, 3vw, 2rem);
  --sheet: light-dark(#fffefb, #1f2227);
  --pen: light-dark(#cf3527, #ff8071);
  --highlighter: light-dark(#ffec8f, #5b4d12);
  --sticky-note: light-dark(#fff6cf, #37321c);
  --grid-line: light-dark(#1f5fa817, #8fb8ea14);
  --graph-paper:
    linear-gradient(var(--grid-line) 1px, transparent 1px) 0 0 / 20px 20px,
    linear-gradient(90deg, var(--grid-line) 1px, transparent 1px) -1px 0 / 20px 20px;
}

html, body { background: light-dark(#f4f0e6, #15171a); }

/* This is the suggestion that Tab or Enter would take. */
[role="option"][aria-selected="true"] { background: var(--highlighter); }
