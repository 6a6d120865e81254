section { padding: 0.9rem 1.1rem 1rem }
h3 { margin: 0; font: 700 1.15rem var(--font-heading) }
.hint { margin: 0 0 0.55rem; font-size: 0.8rem; color: var(--muted-foreground) }
ol, ul { display: grid; gap: 0.3rem; margin: 0; padding: 0; list-style: none }
li { margin: 0 }

.blank {
  margin: 0;
  padding: 0.9rem;
  border: 1px dashed var(--edge);
  border-radius: var(--radius);
  font: italic 1rem var(--font-heading);
  text-align: center;
  color: var(--muted-foreground);
}

.slip {
  display: flex;
  align-items: center;
  gap: 0.6rem;
  padding: 0.35rem 0.65rem;
  border-radius: var(--radius);
  background: var(--tint);
  line-height: 1.2;
  transition: opacity 0.3s;
  animation: appear 0.35s;
}

.slip > :global(svg) { flex: none; color: var(--tone) }
.slip.leaving { opacity: 0.4 }

.slip q {
  display: block;
  font: italic 700 0.95rem/1.2 var(--font-heading);
  color: var(--tone);
  overflow-wrap: anywhere;
}

.slip small { margin-inline-end: 0.4rem; font-size: 0.73rem; color: var(--muted-foreground) }
.slip b { color: var(--destructive) }

.until {
  flex: none;
  margin-inline-start: auto;
  font-size: 0.68rem;
  text-align: end;
  color: var(--muted-foreground);
}

.until time { display: block; font-size: 0.76rem; font-weight: 700 }

.caller {
  --portrait: 2rem;
  display: grid;
  grid-template-columns: auto minmax(0, 1fr) auto;
  align-items: center;
  gap: 0.6rem;
  margin-top: 0.2rem;
  line-height: 1.2;
  animation: appear 0.35s;
}

.caller b { font-size: 0.84rem }
.caller small { display: block; font-size: 0.73rem; color: var(--muted-foreground) }
.caller q { font-style: italic; color: var(--tone); overflow-wrap: anywhere }
.caller time { font-size: 0.76rem; font-weight: 700; color: var(--muted-foreground) }

ul { gap: 0.12rem }

.tribe {
  display: grid;
  grid-template-columns: 9.2rem 1fr 2.4rem;
  align-items: center;
  gap: 0.45rem;
  font-size: 0.84rem;
}

.percent { text-align: end; font-variant-numeric: tabular-nums }
