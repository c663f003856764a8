.buttons { display: inline-flex; }
.who { display: grid; min-width: 11rem; overflow-wrap: anywhere; }
.senior { display: inline; color: var(--primary-text); font-weight: 600; }
