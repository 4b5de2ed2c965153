dl { display: block; }
dt, dd { margin: 0; }
dt { font-weight: 400; color: var(--foreground); }

.estimate {
  --tone: var(--causal);
  display: grid;
  grid-template-columns: 6.5rem 1fr 3rem;
  align-items: center;
  gap: 0.5rem;
}

.estimate:last-child dt { font-weight: 600; }
.wrong { --tone: var(--misleading); }

.track {
  position: relative;
  height: 1.9rem;
  background: linear-gradient(var(--line) 0 0) center / 1px 100% no-repeat;
}

.bar { position: absolute; inset-block: 0.45rem; background: var(--tone); transition: all 0.35s; }

.truth {
  position: absolute;
  inset-block: 0;
  border-left: 1.5px dashed var(--foreground);
  transition: left 0.35s;
}

.number { color: var(--tone); font-weight: 600; text-align: end; }
