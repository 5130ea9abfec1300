header, form { padding: 1.1rem var(--margin); }
p { margin: 0; overflow-wrap: anywhere; }
#leftover { font: clamp(1.6rem, 4.5vw, 3rem) / 1.15 var(--font-math); }
strong { color: var(--pen); font-weight: 600; }

.working {
  padding: 1.5rem var(--margin) 1rem;
  background: var(--graph-paper);
  border-block: 1px solid var(--border);
}

form { display: grid; gap: 0.7rem; max-width: none; }
input { flex: 0 1 16rem; font: 1.15rem var(--font-math); }
.row:not(:has(*)) { display: none; }
button { height: auto; max-width: 100%; padding-block: 0.3rem; white-space: normal; }
