.tools { position: relative; padding: 0.5rem 1.25rem; background: var(--paper); }

.board {
  position: relative;
  display: grid;
  background: radial-gradient(var(--dots) 1px, transparent 1.3px) 0 0 / 22px 22px var(--paper);
}

.invitation {
  place-self: center;
  color: var(--muted-foreground);
  font: italic 1.25rem var(--font-heading);
}

#board {
  position: absolute;
  width: 100%;
  height: 100%;
  touch-action: none;
  user-select: none;
  outline-offset: -2px;
}

/* Chromium rings an SVG element that has been clicked, too. */
#board:focus:not(:focus-visible) { outline: none; }

@media (max-width: 799px) {
  .tools { padding-inline: 0.75rem; }
  .board { height: min(78vw, 75vh); }
}

/* On a phone, the diagram stays in view while the findings scroll under it. */
@media (max-width: 799px) and (min-height: 600px) {
  .board {
    position: sticky;
    top: 0;
    z-index: 10;
    height: var(--stuck-board-height);
    box-shadow: 0 1px var(--border);
  }
}
