.listing {
  display: grid;
  grid-template-columns: minmax(0, 1fr) var(--side-width);
  overflow: hidden;
}

.summary { display: grid; align-content: space-between; gap: 0.9rem; padding: 1.25rem 1.5rem }
h2 { margin: 0; font-size: 1.9rem; line-height: 1.15 }
hgroup p { margin: 0.2rem 0 0; font-size: 0.88rem; color: var(--muted-foreground) }

.known-for {
  display: grid;
  margin: 0;
  padding-inline-start: 0.9rem;
  border-inline-start: 3px solid var(--gold);
}

.known-for small {
  font-size: 0.72rem;
  font-weight: 700;
  letter-spacing: 0.07em;
  text-transform: uppercase;
  color: var(--muted-foreground);
}

.known-for span {
  font: italic 1.35rem/1.2 var(--font-heading);
  color: var(--primary-text);
  animation: appear 0.8s;
}

.scores { display: flex; align-items: center; gap: 1.5rem }
.overall { display: grid; justify-items: center; gap: 0.2rem }
.overall strong { font: 700 3.2rem/1 var(--font-heading) }
.overall small { color: var(--muted-foreground) }

.tally { flex: 1; margin: 0; padding: 0; font-size: 0.8rem; color: var(--muted-foreground) }

.tally li {
  display: grid;
  grid-template-columns: 1.8rem 1fr 1.2rem;
  align-items: center;
  gap: 0.4rem;
  margin: 0;
}

.count { text-align: end; font-variant-numeric: tabular-nums }

@media (max-width: 60rem) {
  .listing { grid-template-columns: minmax(0, 1fr) }
}
