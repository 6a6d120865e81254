#desk { outline: none; display: grid; grid-template-columns: minmax(0, 1fr) var(--side-width); align-items: start; gap: 1.25rem }

.sheet { margin: 0; padding: 0.9rem 0 0 }

aside {
  position: sticky;
  top: calc(var(--bar-height) + 0.75rem);
  display: grid;
  gap: 0.75rem;
  max-height: calc(100dvh - var(--bar-height) - 1.5rem);
  overflow-y: auto;
}

@media (max-width: 60rem) {
  #desk { grid-template-columns: minmax(0, 1fr) }
  aside { position: static; max-height: none }
}
