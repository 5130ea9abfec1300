.field { display: grid; gap: 0.3rem; min-width: 0; }
label { font-weight: 600; }

input {
  width: 100%;
  height: 3.25rem;
  padding-inline: 0.9rem;
  font: 1.5rem var(--font-math);
  background: var(--sheet);
}

p { min-height: 1.5em; margin: 0; overflow-wrap: anywhere; }
p:not(.danger) { color: var(--muted-foreground); }
b { min-width: 3.5rem; font: 1.15rem var(--font-math); }
