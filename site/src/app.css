.app { display: grid; grid-template: auto minmax(0, 1fr) / minmax(0, 1fr); height: 100dvh; }

header {
  display: flex;
  align-items: center;
  justify-content: space-between;
  gap: 0.5rem;
  padding: 0.5rem 1.25rem;
  border-bottom: 1px solid var(--border);
}

h1 { display: flex; align-items: center; gap: 0.5rem; margin: 0; font-size: 1.25rem; color: var(--studied); white-space: nowrap; }

.workspace {
  display: grid;
  grid-template: auto minmax(0, 1fr) auto / minmax(0, 1fr);
  height: 100%;
  background: radial-gradient(var(--dots) 1px, transparent 1.3px) 0 0 / 22px 22px var(--paper);
}

@media (max-width: 799px) {
  header { gap: 0; padding: 0.25rem 0.25rem 0.25rem 0.75rem; }
  h1 { font-size: 1rem; line-height: 1; white-space: normal; }
  h1 :global(svg) { display: none; }
}
