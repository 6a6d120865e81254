.terms { margin: 0 0 0.9rem; color: var(--muted-foreground) }
ul { margin: 0; padding: 0; list-style: none }

.job {
  display: flex;
  align-items: center;
  gap: 1rem;
  margin: 0;
  padding: 0.9rem 1.25rem;
  outline: none;
}

.job + .job { border-top: 1px solid var(--edge) }
.job > :global(svg) { flex: none; width: 1.6rem; height: 1.6rem; color: var(--primary-text) }

.about { display: grid; flex: 1; line-height: 1.35 }
.about b { font: 700 1.12rem var(--font-heading) }
.opinion, .shortfall { color: var(--muted-foreground) }

.deal { display: flex; align-items: center; gap: 0.2rem 0.8rem; white-space: nowrap }
.deal .primary { min-width: 7rem }

@media (max-width: 44rem) {
  .job { gap: 0.7rem; padding: 0.8rem }
  .deal { flex-direction: column-reverse }
}
