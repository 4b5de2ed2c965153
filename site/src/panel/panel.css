aside { position: relative; overflow-wrap: anywhere; background: var(--card); }

.topics {
  display: grid;
  grid-template-columns: minmax(0, 1fr);
  gap: 1.25rem;
  margin: 0;
  padding: 1rem 1.25rem 1.5rem;
}

aside :global(.topic) { display: grid; grid-template-columns: minmax(0, 1fr); gap: 0.45rem; }
aside :global(.topic > *) { margin: 0; }
aside :global(h3) { font-size: 1.2rem; }

.tabs { margin: 0; padding-inline: 1.25rem; background: var(--card); }

@media (min-width: 800px) {
  aside { height: 100%; overflow-y: auto; }
}

@media (min-width: 800px) and (min-height: 600px) {
  .top { position: sticky; top: 0; z-index: 5; }
}
