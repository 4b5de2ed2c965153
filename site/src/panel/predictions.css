.prediction {
  display: grid;
  justify-content: start;
  gap: 0;
  width: 100%;
  padding: 0;
  text-align: start;
  white-space: normal;
}

.pair { font-weight: 600; }
.summary { font-weight: 600; }
.outcome { display: grid; white-space: nowrap; }
.contradicted { color: var(--misleading); font-weight: 600; }
.topic :global(tr) { --row-background: var(--card); }
