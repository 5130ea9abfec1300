dl {
  display: grid;
  grid-template-columns: repeat(auto-fill, minmax(min(18rem, 100%), 1fr));
  gap: 1.5rem 2.5rem;
  margin: 0;
}

div { display: grid; align-content: start; gap: 0.2rem; }
dt { color: var(--foreground); font-weight: 600; }
dd { margin: 0; }
button { font: 1.15rem var(--font-math); }
