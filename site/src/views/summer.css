.summer { display: grid; grid-template-columns: minmax(0, 1fr); gap: 0.8rem }
section { padding: 1rem 1.25rem }
h3 { margin: 0; font-size: 1.15rem }
p { margin: 0; font-size: 0.8rem; color: var(--muted-foreground) }

.scroller { overflow-x: auto }
.scroller > svg { display: block; width: 100%; min-width: 36rem }
text { text-anchor: middle }
.grid { stroke: var(--track) }
.axis { font-size: 11px; fill: var(--muted-foreground) }
.figure { font-size: 12px; font-weight: 700; fill: var(--foreground) }
polyline { fill: none; stroke: #eda71c; stroke-width: 3; stroke-linejoin: round }
.point { fill: var(--card); stroke: #eda71c; stroke-width: 2.5 }
.room { fill: var(--tone, var(--track)) }

.legend {
  display: flex;
  flex-wrap: wrap;
  justify-content: center;
  gap: 0.1rem 1rem;
  margin: 0.5rem 0 0;
  padding: 0;
  font-size: 0.8rem;
}

.legend li { display: flex; align-items: center; gap: 0.35rem; margin: 0 }

.legend li::before {
  content: "";
  width: 0.8rem;
  height: 0.6rem;
  border-radius: 2px;
  background: var(--tone);
}

.ranking { margin: 0.6rem 0 0; padding: 0; counter-reset: place }

.ranking li {
  display: flex;
  align-items: center;
  gap: 0.7rem;
  margin: 0;
  padding: 0.3rem 0.7rem;
  border-radius: var(--radius);
  counter-increment: place;
}

.ranking li::before { content: counter(place); color: var(--muted-foreground) }
.ranking span { flex: 1 }
.ranking .ours { background: var(--selected); font-weight: 700 }
