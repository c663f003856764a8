.doubts, .newcomers { max-width: none; margin: 0; }
.kinds { --gap: 0.4rem; }
.kinds [aria-pressed="true"] { background: var(--selected); box-shadow: inset 0 0 0 1.5px var(--primary-text); }
.skipped { display: grid; min-width: 11rem; overflow-wrap: anywhere; }
.verdict { display: grid; gap: 0.2rem; justify-items: start; padding-block: 0.3rem; }

/* On a phone each row is a card, which has no heading over its number. */
@media (width < 40rem) { .line::before { content: "Line "; } }
