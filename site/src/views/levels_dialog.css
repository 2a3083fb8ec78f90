form { gap: 0.6rem; }
.level { display: grid; grid-template-columns: 1fr 4.5rem auto; gap: 0.5rem; }
.add { margin-right: auto; }
