button {
  display: flex;
  align-items: center;
  gap: 0.25rem;
  justify-self: start;
  font-size: 0.78rem;
  text-decoration: none;
  color: var(--muted-foreground);
}

button:hover { color: var(--primary-text) }
button > :global(svg) { width: 0.9rem; height: 0.9rem }

/* Where there's room, the button sits in the corner of the review's card. */
@media (min-width: 44.01rem) {
  button { position: absolute; top: 1.25rem; inset-inline-end: 1.25rem }
}

.receipt {
  padding: 0.6rem 0.9rem;
  border: 1px dashed var(--input);
  border-radius: var(--radius);
  font-size: 0.84rem;
  animation: appear 0.2s;
}

p { margin: 0 0 0.2rem; color: var(--muted-foreground); overflow-wrap: anywhere }
ul { margin: 0; padding: 0; list-style: none }
li { display: flex; justify-content: space-between; gap: 1rem; margin: 0.15rem 0 0 }
.refund { margin: 0.3rem 0 0; font-weight: 700; color: var(--destructive) }
