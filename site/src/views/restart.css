footer {
  display: flex;
  flex-wrap: wrap;
  justify-content: center;
  gap: 0.2rem 0.8rem;
  padding: 0 var(--gutter) 2rem;
  font-size: 0.82rem;
  text-align: center;
  color: var(--muted-foreground);
}

button { font-size: inherit }

.alert { display: flex; flex-wrap: wrap; align-items: center; gap: 0.6rem 1rem; margin: 0 }
.alert p { flex: 1 1 20rem; margin: 0 }
