.feed { display: grid; gap: 1.5rem }
section { display: grid; gap: 0.8rem }

h3 {
  margin: 0;
  font: 700 0.76rem var(--font-sans);
  letter-spacing: 0.07em;
  text-transform: uppercase;
  color: var(--muted-foreground);
}

.subjects { display: flex; flex-wrap: wrap; gap: 0.4rem; margin-bottom: -0.5rem }

.subjects button {
  border: 1px solid var(--edge);
  border-radius: 2rem;
  background: var(--card);
  box-shadow: none;
}

.subjects button[aria-pressed="true"] {
  border-color: var(--sea);
  background: var(--sea);
  color: #fff;
}
