.help { width: 44rem; max-width: calc(100vw - 1.5rem); }

.lessons {
  display: grid;
  grid-template-columns: repeat(auto-fit, minmax(11rem, 1fr));
  gap: 0.75rem;
}

figure { margin: 0; padding: 0.75rem; border-radius: var(--radius); background: var(--paper); }
h2 { font-size: 1.4rem; }
h3 { margin: 0.6rem 0 0.2rem; font-size: 1.1rem; }

svg { display: block; width: 100%; max-height: 6rem; }
text { fill: var(--foreground); font-size: 14px; text-anchor: middle; }

path {
  fill: none;
  stroke: var(--studied);
  stroke-width: 2;
  stroke-linecap: round;
  stroke-linejoin: round;
}
