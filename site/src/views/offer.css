#guess {
  width: fit-content;
  margin: 0.7rem 0 0;
  padding: 0.55rem 0.9rem;
  background: var(--sticky-note);
  border-radius: 0.4rem;
  overflow-wrap: anywhere;
}
