.toolbar { display: flex; align-items: center; }
.example { display: grid; padding-block: 0.2rem; text-align: start; }

@media (max-width: 799px) {
  .toolbar > :global(button) { width: 2.25rem; min-width: 0; padding-inline: 0; }
}
