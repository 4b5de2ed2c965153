.prediction { display: grid; justify-content: start; gap: 0; width: 100%; padding: 0; text-align: start; white-space: normal; }
.pair { font-weight: 600; }
