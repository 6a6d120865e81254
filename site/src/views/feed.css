.feed { display: grid; gap: 1.5rem }
section { display: grid; gap: 0.8rem }

h3 {
  margin: 0;
  font: 700 0.76rem var(--font-sans);
  letter-spacing: 0.07em;
  text-transform: uppercase;
  color: var(--muted-foreground);
}
