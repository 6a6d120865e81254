header {
  position: sticky;
  top: 0;
  z-index: 5;
  background: var(--sea);
  color: #fff;
}

.inner {
  display: flex;
  align-items: center;
  gap: 2rem;
  max-width: var(--page-width);
  height: var(--bar-height);
  margin: 0 auto;
  padding: 0 var(--gutter);
}

.logo {
  display: flex;
  align-items: center;
  gap: 0.5rem;
  margin-inline-end: auto;
  white-space: nowrap;
}

.logo > :global(svg) { width: 1.6rem; height: 1.6rem; color: var(--gold) }
.logo b { font-size: 1.3rem; letter-spacing: -0.02em }

h1 {
  margin: 0 0 0 0.4rem;
  padding-inline-start: 0.9rem;
  border-inline-start: 1px solid #fff5;
  font: italic 400 1.05rem var(--font-heading);
  color: #d5ebe8;
}

dl { display: flex; gap: 2rem; margin: 0; white-space: nowrap }
dt { font-size: 0.72rem; font-weight: 400; line-height: 1.3; color: #b9dbd7 }
dd { margin: 0; font-weight: 700; line-height: 1.3; font-variant-numeric: tabular-nums }
dd.danger { color: #ffb4a6 }

.go { border: 0; background: var(--gold); color: #33260a; font-weight: 700; white-space: nowrap }
.go:hover { background: #ffd469 }

.go.ready { animation: beckon 1.8s ease-out infinite }

@keyframes beckon {
  from { box-shadow: 0 0 0 0 #f7c445b0 }
  70%, to { box-shadow: 0 0 0 0.6rem #f7c44500 }
}

@media (max-width: 60rem) {
  h1 { position: absolute; clip-path: inset(50%); width: 1px; overflow: hidden }
}

@media (max-width: 44rem) {
  .inner { justify-content: space-between; gap: 0.5rem }
  .logo b, .logo > :global(svg), .go :global(svg) { display: none }
  .logo { position: absolute }
  dl { gap: 0.9rem; font-size: 0.88rem }
  dt { font-size: 0.66rem }
  .go { padding-inline: 0.6rem; font-size: 0.9rem }
}
