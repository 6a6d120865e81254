.review {
  position: relative;
  display: grid;
  grid-template-columns: 8.5rem minmax(0, 1fr);
  gap: 1.1rem;
  padding: 1.1rem 1.25rem;
}

.author {
  display: grid;
  align-content: start;
  justify-items: center;
  text-align: center;
  line-height: 1.3;
}

.author b { margin-top: 0.3rem; font-size: 0.88rem }
.author small { font-size: 0.76rem; color: var(--muted-foreground) }

.content { display: grid; align-content: start; gap: 0.5rem }

header {
  display: flex;
  flex-wrap: wrap;
  align-items: center;
  gap: 0.1rem 0.7rem;
  padding-inline-end: 7.5rem;
}

h4 { margin: 0; font: 700 1.18rem var(--font-heading) }
p { margin: 0; overflow-wrap: anywhere }

.second-stay { display: flex; flex-wrap: wrap; align-items: center; gap: 0.2rem 0.6rem }
.second-stay button { font-size: 0.8rem }

.remark { display: flex; gap: 0.6rem }

.remark > :global(svg) {
  flex: none;
  width: 1rem;
  height: 1rem;
  margin-top: 0.22em;
  color: var(--destructive);
}

.remark.glad > :global(svg) { color: var(--success) }

@media (max-width: 44rem) {
  .review { grid-template-columns: minmax(0, 1fr); gap: 0.6rem; padding: 1rem }
  .author { --portrait: 2.2rem; display: flex; flex-wrap: wrap; align-items: center; gap: 0 0.4rem }
  .author b { margin: 0 }
  header { padding: 0 }
}
