.inspector {
  display: grid;
  grid-template-columns: minmax(0, 1fr);
  align-content: safe center;
  gap: 0.5rem;
  /* The height is fixed, so that the board doesn't move when something is activated. */
  --height: 6.5rem;
  height: var(--height);
  overflow-y: auto;
  padding: 0.4rem 1.25rem;
  border-top: 1px solid var(--border);
  background: var(--card);
  outline: none;
  container: strip / inline-size;
}

/* Only an arrow between long names can need more. */
.inspector:has(#strength) { height: auto; min-height: var(--height); }

p { margin: 0; }
strong { overflow-wrap: anywhere; }
.one-line { flex-wrap: nowrap; }
.one-line :is(button, label) { flex: none; }
#name { flex: 0 1 18rem; min-width: 0; font-weight: 600; }
#strength { flex: 0 1 14rem; min-width: 0; }
.roles { --gap: 1rem; row-gap: 0.25rem; }

.legend {
  display: flex;
  flex-wrap: wrap;
  gap: 0.1rem 1.25rem;
  margin: 0;
  padding: 0;
  color: var(--muted-foreground);
}

.legend li { display: flex; align-items: center; gap: 0.4rem; margin: 0; }

.stroke {
  width: 30px;
  height: 8px;
  background: linear-gradient(currentColor 0 0) center / 100% 2px no-repeat;
}

.causal { color: var(--causal); }
.misleading { color: var(--misleading); }

.misleading::after {
  content: "";
  display: block;
  height: 100%;
  background: radial-gradient(circle, currentColor 3px, transparent 3.5px) 0 0 / 15px 8px;
}

.box { width: 22px; height: 14px; border: 1.5px dashed var(--line); border-radius: 6px; }

.adjusted {
  border: 2px solid var(--adjusted);
  border-radius: 1px;
  background: var(--adjusted-fill);
}

.selection { border: 4px double var(--selection); background: var(--selection-fill); }

/* In a narrow pane, the roles take two lines. A touch screen's buttons are taller. */
@container (max-width: 37rem) {
  .inspector { --height: 8rem; }

  @media (pointer: coarse) {
    .inspector { --height: 9rem; }
  }
}

/* These take two short lines, which leaves room for the name without making the strip taller. */
@container strip (max-width: 31rem) {
  .picker {
    max-width: 5.25em;
    padding: 0 0.5em;
    font-size: 0.8125rem;
    line-height: 1;
    white-space: normal;
  }

  .picker :global(svg) { display: none; }
}

@media (max-width: 799px) {
  .inspector {
    --height: 6.75rem;
    flex: none;
    height: auto;
    min-height: var(--height);
    padding-inline: 0.75rem;
    gap: 0.3rem;
  }

  .roles button { padding-inline: 0.5rem; }
  .roles :is(button, label) { font-size: 0.875rem; }
  .roles { --gap: 0.6rem; }
  .hint, .legend { font-size: 0.8rem; }
}

/* It has to stop below the board, which stays at the top of the window. */
@media (max-width: 799px) and (min-height: 600px) {
  .inspector { scroll-margin-top: var(--stuck-board-height); }
}
