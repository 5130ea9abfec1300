.columns { --gap: 1.5rem 3rem; align-items: start; }

.equation {
  display: grid;
  grid-template-columns: minmax(0, 2fr) auto minmax(0, 3fr);
  align-items: end;
  gap: 0.6rem;
}

.equation > span { line-height: 2rem; }
input, .definition { font: 1.15rem var(--font-math); }
p, .definition { margin: 0; overflow-wrap: anywhere; }
em { color: var(--muted-foreground); }
.alert { margin-bottom: 1rem; }
