.report { width: min(36rem, calc(100vw - 1.5rem)); max-width: none }
.report[open] { display: grid; gap: 1rem }
.report > * { margin: 0 }

hgroup p {
  margin: 0;
  font-size: 0.76rem;
  font-weight: 700;
  letter-spacing: 0.07em;
  text-transform: uppercase;
}

h2 { margin: 0.2rem 0 0; font-size: 1.5rem; line-height: 1.2 }

ul { display: grid; gap: 0.4rem; padding: 0; list-style: none }
ul:empty { display: none }

li {
  display: flex;
  flex-wrap: wrap;
  align-items: center;
  gap: 0.3rem 0.8rem;
  margin: 0;
  padding: 0.55rem 0.75rem;
  border-radius: var(--radius);
  background: var(--tint, var(--muted));
}

li p { flex: 1 1 14rem; margin: 0; line-height: 1.3 }

.faces { --portrait: 2.7rem; display: flex; flex-wrap: wrap; gap: 0.2rem }
.faces span { display: flex; border-radius: 50%; animation: check-in 0.45s backwards }

q { font: italic 700 1.06em var(--font-heading); color: var(--tone); overflow-wrap: anywhere }
.repelled { color: var(--muted-foreground) }

.returns { gap: 0.1rem }
.returns li { display: block; padding: 0; background: none }

dl {
  display: flex;
  flex-wrap: wrap;
  gap: 0.5rem;
  padding-top: 0.9rem;
  border-top: 1px solid var(--edge);
}

dl > div { flex: auto }
dt { font-size: 0.78rem; font-weight: 400; color: var(--muted-foreground) }
dd { margin: 0; font-size: clamp(1rem, 4vw, 1.2rem); font-weight: 700; white-space: nowrap }

@keyframes check-in {
  from { opacity: 0; scale: 0.3 }
  70% { scale: 1.15 }
}
