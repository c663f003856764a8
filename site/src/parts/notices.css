.sample {
  padding: 0.5rem 0.6rem 0.5rem 1rem;
  border-radius: var(--radius);
  background: var(--selected);

  & span { flex: 1 1 14rem; }
}

/* A printed statement goes to a client, and these are for the desk. */
@media print { .storage { display: none; } }
