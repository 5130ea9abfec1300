main {
  display: grid;
  grid-template-columns: minmax(0, 1fr);
  gap: 1rem;
  max-width: 72rem;
  margin-inline: auto;
  padding: 1.5rem clamp(0.75rem, 3vw, 2rem) 4rem;
}

header {
  display: flex;
  flex-wrap: wrap;
  align-items: baseline;
  gap: 0 1rem;
  margin-bottom: 0.4rem;
}

header p { flex-grow: 1; margin: 0; }
header button { align-self: center; }
h1 { margin: 0; font-size: 2rem; }

h1 s {
  text-decoration: none;
  background: linear-gradient(to top left, transparent calc(50% - 1.8px), var(--pen) calc(50% - 1px) calc(50% + 1px), transparent calc(50% + 1.8px)) center / 100% 55% no-repeat;
}

.question {
  display: grid;
  grid-template-columns: 1fr auto 1fr;
  align-items: start;
  gap: 0 0.75rem;
}

.swap {
  width: 2.75rem;
  height: 2.75rem;
  margin-top: 1.95rem;
  border-radius: 50%;
  background: var(--sheet);
}

@media (max-width: 40rem) {
  .question { grid-template-columns: 1fr auto; row-gap: 0.6rem; }
  .question > :global(:last-child) { grid-column: 1 / -1; }
  header p { display: none; }
  h1 { flex-grow: 1; font-size: 1.5rem; }
  .swap { rotate: 90deg; }
}
