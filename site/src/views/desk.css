#desk {
  display: grid;
  grid-template-columns: minmax(0, 1fr);
  align-items: start;
  gap: 1.25rem;
  outline: none;
}

#desk.wide { grid-template-columns: minmax(0, 1fr) var(--side-width) }
.sheet { margin: 0; padding: 0.9rem 0 0 }
aside { display: grid; gap: 0.75rem }

.wide > aside {
  position: sticky;
  top: calc(var(--bar-height) + 0.75rem);
  max-height: calc(100dvh - var(--bar-height) - 1.5rem);
  overflow-y: auto;
}

@media (max-width: 26rem) {
  #desk :global([role="tablist"]) { justify-content: space-between; gap: 0 }
  #desk :global([role="tab"]) { font-size: 0.9rem }
}
