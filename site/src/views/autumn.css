.ending {
  display: grid;
  grid-template-columns: auto minmax(0, 1fr);
  align-items: center;
  gap: 1.5rem 3rem;
  padding: 2rem 2.5rem 1.5rem;
}

.plaque {
  display: grid;
  place-content: center;
  justify-items: center;
  gap: 0.45rem;
  width: 19rem;
  aspect-ratio: 1;
  padding: 2.2rem;
  border-radius: 50%;
  outline: 3px solid #fff;
  outline-offset: -0.8rem;
  background: radial-gradient(circle at 35% 25%, #2f6cb5, #17427e);
  box-shadow: 0 6px 18px #0004;
  color: #fff;
  text-align: center;
  animation: unveil 0.9s;
}

.plaque small {
  font-size: 0.68rem;
  letter-spacing: 0.25em;
  text-transform: uppercase;
  color: inherit;
}

.plaque b {
  font: 700 1.15rem var(--font-heading);
  letter-spacing: 0.06em;
  text-transform: uppercase;
}

.plaque h2 { margin: 0 0 0.3rem; font: italic 400 1.45rem/1.15 var(--font-heading); color: inherit }

.story { display: grid; gap: 1.1rem }
.story > * { margin: 0 }
.account { font: 1.35rem/1.4 var(--font-heading) }
details p { margin: 0.3rem 0 0; font: italic 1.1rem var(--font-heading) }

.totals { display: flex; flex-wrap: wrap; gap: 0.5rem 2.5rem }
dt { font-size: 0.78rem; font-weight: 400; color: var(--muted-foreground) }
dd { margin: 0; font-size: 1.2rem; font-weight: 700 }

.shelf { grid-column: 1 / -1; padding-top: 1rem; border-top: 1px solid var(--edge) }
h3 { margin: 0 0 0.6rem; font-size: 1.1rem }

ul {
  display: grid;
  grid-template-columns: repeat(auto-fill, minmax(min(15rem, 45%), 1fr));
  gap: 0.4rem;
  margin: 0;
  padding: 0;
}

li {
  display: flex;
  align-items: center;
  gap: 0.5rem;
  min-height: 2.7rem;
  margin: 0;
  padding: 0.3rem 0.7rem;
  border-radius: var(--radius);
  background: var(--muted);
  font-size: 0.82rem;
  line-height: 1.2;
  color: var(--muted-foreground);
}

li > :global(svg) { flex: none }
li.won { background: #1f5194; color: #fff }

@media (max-width: 50rem) {
  .ending { grid-template-columns: minmax(0, 1fr); padding: 1.25rem 1rem }
  .totals { justify-content: space-between; gap: 0.5rem }
  .account { font-size: 1.15rem }
  .plaque { justify-self: center; max-width: 100% }
}

@keyframes unveil {
  from { opacity: 0; scale: 0.7; rotate: -12deg }
}
