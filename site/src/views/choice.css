#choice {
  display: flex;
  flex-wrap: wrap;
  gap: 0.6rem 2rem;
  padding: 0.9rem var(--margin);
  background: var(--sticky-note);
  border-bottom: 1px solid var(--border);
}

p { flex-basis: 100%; margin: 0; font-weight: 600; }
#choice > div { display: flex; flex: 1 1 17rem; align-items: center; gap: 0.75rem; }
button { flex: 0 0 6.5rem; border: 1px solid var(--primary-text); }
