.source {
  display: grid;
  gap: 0.4rem;
  padding: 0.7rem;
  border: 1px dashed var(--line);
  border-radius: var(--radius);
}

p { margin: 0; }
