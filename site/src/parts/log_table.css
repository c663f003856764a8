.buttons { display: inline-flex; }
.who { display: grid; min-width: 11rem; overflow-wrap: anywhere; }
.senior { color: var(--primary-text); font-weight: 600; }
