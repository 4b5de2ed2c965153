.verdict {
  --tone: var(--misleading);
  display: grid;
  grid-template-columns: auto minmax(0, 1fr);
  align-content: center;
  align-items: center;
  gap: 0.2rem 0.6rem;
  /* There's room for any usual verdict, so that a click doesn't move the controls below. */
  min-height: 6.5rem;
  padding: 0.75rem 1.25rem;
  color: var(--tone);
  background: color-mix(in srgb, var(--tone) 9%, var(--card));
  transition: background-color 0.25s;
}

.sound { --tone: var(--causal); }
.idle { --tone: var(--studied); }

h2 { margin: 0; font-size: 1.4rem; color: inherit; }
p { grid-column: 2; margin: 0; color: var(--foreground); }
