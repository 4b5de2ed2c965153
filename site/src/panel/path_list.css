.path {
  --tone: var(--line);
  display: grid;
  justify-content: start;
  gap: 0.15rem;
  padding: 0.45rem 0.7rem;
  border-left: 3px solid var(--tone);
  border-radius: 0 var(--radius) var(--radius) 0;
  background: color-mix(in srgb, var(--tone) 6%, var(--card));
  text-align: start;
  white-space: normal;
}

.path:hover { background: color-mix(in srgb, var(--tone) 14%, var(--card)); }
.path[data-tone="misleading"] { --tone: var(--misleading); }
.path[data-tone="causal"] { --tone: var(--causal); }

.joint { color: var(--tone); font-weight: 700; }

.adjusted {
  padding: 0 0.2rem;
  background: var(--adjusted-fill);
  box-shadow: 0 0 0 1px var(--adjusted);
}

.selection {
  padding: 0 0.2rem;
  border: 3px double var(--selection);
  border-radius: 0.4rem;
  background: var(--selection-fill);
}

.badge { font-family: var(--font-sans); vertical-align: middle; }
small { color: var(--muted-foreground); }
p { margin: 0; }
