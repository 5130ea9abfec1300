header {
  display: flex;
  flex-wrap: wrap;
  align-items: center;
  gap: 0.5rem 1.5rem;
  padding: 1.1rem var(--margin);
}

header > div { flex: 1 1 11rem; min-width: 0; }
p { margin: 0; overflow-wrap: anywhere; }
#answer { font: clamp(1.9rem, 5vw, 3rem) / 1.15 var(--font-math); }

/* A number moves to the next line whole, and only breaks if it's longer than that. */
strong { display: inline-block; font-weight: 600; }
.sign { color: var(--muted-foreground); }
.unit { color: var(--primary-text); }
label { display: flex; align-items: center; gap: 0.5rem; color: var(--muted-foreground); }
select { width: auto; }

/* On a phone the digits go underneath, which leaves the number the whole width. */
@media (max-width: 40rem) {
  header > div { flex-basis: 100%; }
}
