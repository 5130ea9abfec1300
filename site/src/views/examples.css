ul {
  display: grid;
  grid-template-columns: repeat(auto-fill, minmax(min(19rem, 100%), 1fr));
  gap: 0.6rem;
  margin: 0;
  padding: 0;
  list-style: none;
}

li { display: grid; margin: 0; }

button {
  display: grid;
  align-content: start;
  justify-content: start;
  gap: 0.1rem;
  padding: 0.7rem 1rem;
  text-align: start;
  background: var(--sheet);
  border: 1px solid var(--border);
  border-radius: 0.6rem;
}

button:hover { border-color: var(--primary-text); }
small { color: var(--muted-foreground); }
span { font: 1.15rem / 1.35 var(--font-math); }
b { color: var(--primary-text); font-weight: inherit; }
