.period { display: grid; gap: 0.2rem; }
section > header { display: flex; gap: 1rem; align-items: center; justify-content: space-between; }
.cards { --gap: 1rem; --column-width: 18rem; }

/* On a phone, a block's buttons go below it, so that its last day isn't cut off. */
.blocks li > div { flex-basis: 13rem; }
