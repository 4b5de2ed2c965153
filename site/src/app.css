header {
  display: flex;
  align-items: center;
  justify-content: space-between;
  border-bottom: 1px solid var(--border);
}

h1 { display: flex; align-items: center; gap: 0.5rem; margin: 0; color: var(--studied); }
.tagline { flex: 1; margin: 0; }

@media (max-width: 1149px) {
  .tagline { display: none; }
}

.app {
  /* The board and its controls must fit the window, but the two bars above them can scroll away. */
  --least-bar-height: 3rem;
  /* On an upright phone, where the board stays at the top. */
  --stuck-board-height: min(78vw, 44vh);
}

/* A wide window is filled, and its two panes scroll by themselves. */
@media (min-width: 800px) {
  .app {
    display: grid;
    grid-template: auto minmax(0, 1fr) / minmax(0, 1fr);
    height: max(100dvh, min(32rem, 100svh + 2 * var(--least-bar-height)));
  }

  .workspace {
    display: grid;
    grid-template: auto minmax(0, 1fr) auto / minmax(0, 1fr);
    height: 100%;
    container-type: inline-size;
  }

  header { gap: 1rem; padding: 0.5rem 1.25rem; }
  h1 { font-size: 1.25rem; }
}

@media (max-width: 799px) {
  .workspace { display: contents; }
  header { padding: 0.25rem 0.25rem 0.25rem 0.75rem; }
  h1 { font-size: 1rem; line-height: 1; }
  h1 :global(svg) { display: none; }
}

@media (max-width: 799px) and (height < 600px) {
  .workspace {
    display: flex;
    flex-direction: column;
    max-height: calc(100svh + var(--least-bar-height));
  }
}
