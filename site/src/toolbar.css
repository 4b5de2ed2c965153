.toolbar { display: flex; align-items: center; }
.example { display: grid; padding-block: 0.2rem; text-align: start; }
