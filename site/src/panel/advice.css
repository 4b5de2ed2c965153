.suggestion {
  display: flex;
  align-items: center;
  justify-content: space-between;
  gap: 0.75rem;
  padding: 0.5rem 0.75rem;
  border: 1px solid var(--border);
  border-radius: var(--radius);
}

.suggestion:hover { border-color: var(--line); }

.suggestion[aria-pressed="true"] {
  border-color: var(--causal);
  box-shadow: 0 0 0 1px var(--causal);
  background: none;
}

.members, .choices { display: flex; flex-wrap: wrap; gap: 0.375rem; }

.member {
  padding: 0.15rem 0.55rem;
  border: 1.5px solid var(--adjusted);
  border-radius: 2px;
  background: var(--adjusted-fill);
}

.use {
  display: flex;
  flex: none;
  align-items: center;
  gap: 0.25rem;
  font-weight: 600;
  color: var(--primary-text);
}

[aria-pressed="true"] .use { color: var(--causal); }

.choice {
  display: flex;
  align-items: center;
  gap: 0.4rem;
  padding: 0.2rem 0.6rem;
  border: 1px solid var(--border);
  border-radius: 0.7rem;
  font-weight: 400;
  cursor: pointer;
}

.choice input { margin: 0; }

.choice:has(:checked) {
  border-color: var(--adjusted);
  border-radius: 2px;
  background: var(--adjusted-fill);
}

.remedy {
  padding: 0.6rem 0.75rem;
  border-radius: var(--radius);
  background: color-mix(in srgb, var(--causal) 10%, var(--card));
}
