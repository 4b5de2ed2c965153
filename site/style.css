@import "stet/look";

@palette { color: #3b4a9e; gray: warm }

/* Each color means one thing, on the board and beside it. */
:root {
  --font-heading: "Iowan Old Style", Charter, Georgia, "Liberation Serif", serif;
  --paper: light-dark(#faf7f1, #17171c);
  --dots: light-dark(#e2dccf, #2a2a32);
  --line: light-dark(#8c877d, #7d7d89);
  --studied: light-dark(#27305f, #c3cbf7);
  --misleading: light-dark(#c73a1d, #ff8a6b);
  --causal: light-dark(#0b7a6b, #4fd1b9);
  --adjusted: light-dark(#8f6200, #e8b84a);
  --adjusted-fill: light-dark(#ffeeb8, #42350f);
  --selection: light-dark(#7a3a9c, #d5a6f2);
  --selection-fill: light-dark(#f3e6fb, #35223f);
}

h2, h3 { font-family: var(--font-heading); letter-spacing: 0; }
