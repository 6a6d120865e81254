.stances { display: flex; flex-wrap: wrap; gap: 0.4rem; margin-top: 0.25rem }

.stances button {
  border-color: color-mix(in srgb, var(--tone) 30%, var(--card));
  border-radius: 2rem;
  background: var(--tint);
  color: var(--tone);
  box-shadow: none;
}

.stances button:hover { background: var(--tone); color: var(--card) }

.reply {
  margin-top: 0.25rem;
  padding: 0.7rem 1rem 0.8rem;
  border-radius: var(--radius);
  background: var(--tint);
  animation: appear 0.35s;
}

.reply.buried { background: var(--muted) }

header {
  display: flex;
  flex-wrap: wrap;
  align-items: center;
  gap: 0 0.6rem;
  margin-bottom: 0.2rem;
  font-size: 0.82rem;
}

header b { display: flex; align-items: center; gap: 0.35rem; color: var(--tone) }
header small { margin-inline-end: auto; font-size: inherit; color: var(--muted-foreground) }
header button { font-size: inherit }

.letter { margin: 0; font: 1.08rem/1.45 var(--font-heading); overflow-wrap: anywhere }
.letter em { font-weight: 700; color: var(--tone) }

@media (max-width: 30rem) {
  .stances { display: grid; grid-template-columns: 1fr 1fr }
}
