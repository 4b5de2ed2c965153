.text {
  width: 44rem;
  max-width: calc(100vw - 1.5rem);
  --code-min-height: 42vh;
  --code-max-height: 42vh;
}
