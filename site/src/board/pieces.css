.arrow, .node { transition: opacity 0.15s, color 0.25s; }
.dimmed { opacity: 0.16; }

.arrow { color: var(--line); }
.line { fill: none; stroke: currentColor; stroke-width: 1.8; stroke-linecap: round; }
.head { fill: currentColor; }

.misleading { color: var(--misleading); }
.causal { color: var(--causal); }
:is(.misleading, .causal) .line { stroke-width: 2.4; }

/* Beads mark a misleading arrow without relying on color, and show on one that's causal too. */
.leak {
  fill: none;
  stroke: var(--misleading);
  stroke-width: 7;
  stroke-linecap: round;
  stroke-dasharray: 0 26;
}

@media (prefers-reduced-motion: no-preference) {
  .leak { animation: leak 4.5s ease-out; }
}

@keyframes leak { to { stroke-dashoffset: -130; } }

.node { --fill: var(--card); --edge: var(--line); --ink: var(--foreground); }
.is-cause, .is-outcome { --fill: var(--studied); --edge: var(--studied); --ink: var(--paper); }
.is-adjusted { --fill: var(--adjusted-fill); --edge: var(--adjusted); }
.is-selected { --fill: var(--selection-fill); --edge: var(--selection); }
.is-unmeasured { --fill: var(--paper); --ink: var(--muted-foreground); }

.body rect {
  fill: var(--fill);
  stroke: var(--edge);
  stroke-width: 1.5;
  transition: fill 0.2s, stroke 0.2s, rx 0.2s;
}

.is-adjusted .body rect { stroke-width: 3; }
.is-unmeasured .body rect { stroke-dasharray: 5 4; }
.is-unmeasured .body text { font-style: italic; }
:is(.is-cause, .is-outcome) .body text { font-weight: 600; }

text { fill: var(--ink); font-size: 16px; text-anchor: middle; dominant-baseline: central; }

/* Each name reads in its own direction, as it does in a path. */
.body text { unicode-bidi: plaintext; }
.role { font-size: 10px; letter-spacing: 0.12em; text-transform: uppercase; opacity: 0.75; }

.body, .arrow { outline: none; cursor: pointer; }
:global(.picking) .body { cursor: crosshair; }

.halo {
  fill: none;
  stroke: var(--primary);
  stroke-opacity: 0;
  stroke-width: 16;
  stroke-linecap: round;
}

.arrow:hover .halo { stroke-opacity: 0.12; }
.arrow:is(.active, :focus-visible) .halo { stroke-opacity: 0.3; }

.ring { fill: none; stroke-width: 2.5; pointer-events: none; }
.node:has(:focus-visible) .ring { stroke: var(--ring); stroke-dasharray: 3 3; }
.node.active .ring { stroke: var(--ring); stroke-dasharray: none; }

.handle { cursor: crosshair; opacity: 0; pointer-events: none; transition: opacity 0.15s; }
.node:is(:hover, .active) .handle { opacity: 1; pointer-events: all; }
:global(.picking) .node:not(.active) .handle { display: none; }
.reach { fill: none; }
.dot { fill: var(--primary); stroke: var(--paper); stroke-width: 2.5; }

.draft { color: var(--primary); pointer-events: none; }
.draft .line { stroke-width: 2.4; stroke-dasharray: 6 6; }

.draft text {
  fill: currentColor;
  stroke: var(--paper);
  stroke-width: 7;
  stroke-linejoin: round;
  paint-order: stroke;
  font-weight: 600;
}

.refused { color: var(--misleading); }
