.period { display: grid; gap: 0.2rem; }
section > header { display: flex; gap: 1rem; align-items: center; justify-content: space-between; }
.cards { --gap: 1rem; }
