h1 a { color: var(--muted-foreground); text-decoration: none; }
h1 a:hover { text-decoration: underline; }

@media print { .screen-only { display: none; } }
