form {
  display: grid;
  gap: 0.65rem;
  margin-top: 0.25rem;
  padding: 0.9rem 1rem;
  border-radius: var(--radius);
  background: var(--tint);
  scroll-margin-bottom: 1rem;
  animation: appear 0.2s;
}

.choices, .buttons, .name { display: flex; flex-wrap: wrap; align-items: center; gap: 0.4rem }

.choices > span, .name > span {
  width: 3.6rem;
  font-size: 0.85rem;
  font-weight: 400;
  color: var(--muted-foreground);
}

.choices button {
  border-radius: 2rem;
  background: var(--card);
  color: var(--tone);
  box-shadow: none;
}

.choices button[aria-pressed="true"] {
  border-color: var(--tone);
  background: var(--tone);
  color: var(--card);
}

.name input {
  flex: 1;
  min-width: 0;
  max-width: 22rem;
  font-family: var(--font-heading);
  font-size: 1.08rem;
}

.paper {
  display: flex;
  align-items: start;
  justify-content: space-between;
  gap: 0.5rem;
  padding: 0.75rem 0.5rem 0.75rem 1rem;
  border-radius: var(--radius);
  background: var(--card);
}

.paper button { flex: none }
.paper p { margin: 0 }

.outlook, .second-look { margin: 0; font-size: 0.86rem }
.second-look { font-weight: 700 }

.shifts {
  display: flex;
  flex-wrap: wrap;
  gap: 0.1rem 1.1rem;
  margin: -0.35rem 0 0;
  padding: 0;
  list-style: none;
  font-size: 0.82rem;
  color: var(--muted-foreground);
}

.shifts li { margin: 0 }
.shifts b { color: var(--destructive) }
.shifts .gain b { color: var(--success) }

@media (max-width: 44rem) {
  form { padding: 0.7rem }
  .paper { flex-direction: column }
}
