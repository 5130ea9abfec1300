.chain {
  display: flex;
  flex-wrap: wrap;
  align-items: center;
  justify-content: center;
  gap: 1.9rem 0.45em;
  margin: 0;
  padding: 1.2rem 0 2.2rem;
  list-style: none;
  font: clamp(1.15rem, 2.4vw, 1.65rem) / 1.35 var(--font-math);
}

li { display: flex; align-items: center; gap: 0.45em; max-width: 100%; margin: 0; }
.sign { color: var(--muted-foreground); }
.fraction { position: relative; display: grid; min-width: 0; text-align: center; }

.fraction::after {
  content: attr(data-caption);
  position: absolute;
  top: 100%;
  left: 50%;
  translate: -50%;
  color: var(--muted-foreground);
  font: 0.75rem / 1.6 var(--font-sans);
  white-space: nowrap;
}

.line { padding: 0.1em 0.3em; overflow-wrap: anywhere; }
.bar { border-top: 1.5px solid currentColor; }

.result:last-child .fraction {
  padding: 0.15em 0.35em;
  background: var(--sheet);
  border: 1.5px solid var(--primary-text);
  border-radius: 0.35em;
}

b { color: var(--primary-text); font-weight: 700; }
sup { font-size: 0.62em; line-height: 0; }
.struck { border-radius: 0.2em; transition: background-color 120ms; }
.lit { background: var(--highlighter); }
del { position: relative; display: inline-block; color: var(--ink); text-decoration: none; }

del::after {
  content: "";
  position: absolute;
  inset: 22% -0.14em 18%;
  background: currentColor;
  opacity: 0.8;
  clip-path: polygon(0 calc(100% - 2.2px), 100% 0, 100% 2.2px, 0 100%);
  transform-origin: bottom left;
}

@media (prefers-reduced-motion: no-preference) {
  del::after { animation: stroke 160ms calc(var(--turn) * 90ms) ease-out backwards; }
}

@keyframes stroke {
  from { scale: 0; }
}

/* Blue is left out, since it's the color of the units that survive. */
.pen-0 { --turn: 0; --ink: var(--pen); }
.pen-1 { --turn: 1; --ink: light-dark(#1c7c3c, #6fd392); }
.pen-2 { --turn: 2; --ink: light-dark(#8d3fc0, #d19ff5); }
.pen-3 { --turn: 3; --ink: light-dark(#a85d00, #f2b45c); }
.pen-4 { --turn: 4; --ink: light-dark(#0b7a7a, #5fd0cb); }
.pen-5 { --turn: 5; --ink: light-dark(#bf2c7f, #f78fc7); }
