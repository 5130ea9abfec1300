.paper {
  overflow: hidden;
  background: var(--sheet);
  border: 1px solid var(--border);
  border-radius: 0.9rem;
  box-shadow: 0 1px 2px #0000000d, 0 14px 30px -20px #0000004d;
}

.waiting {
  display: grid;
  place-content: center;
  gap: 0.75rem;
  min-height: 24rem;
  padding: var(--margin);
  text-align: center;
  background: var(--graph-paper);
}

.waiting p { margin: 0; color: var(--muted-foreground); }
.waiting .quoted { color: var(--foreground); font: 2rem var(--font-math); overflow-wrap: anywhere; }

mark {
  color: var(--destructive);
  background: none;
  text-decoration: underline wavy 1.5px;
  text-underline-offset: 0.25em;
}

.working {
  padding: 0.75rem var(--margin) 0.75rem;
  background: var(--graph-paper);
  border-top: 1px solid var(--border);
}

.routes { display: flex; justify-content: end; }

.note {
  max-width: 44rem;
  width: fit-content;
  margin: 0 auto 0.75rem;
  padding: 0.55rem 0.9rem;
  background: var(--sticky-note);
  border-radius: 0.4rem;
  overflow-wrap: anywhere;
}

#caution { padding: 0.3rem var(--margin) 0; }
#caution .note { margin: 0.7rem 0 0; }
