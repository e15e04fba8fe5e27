.covered {
  --bar: var(--good);
  display: grid;
  grid-template-columns: minmax(1.5rem, 1fr) 2.6rem;
  align-items: center;
}

.covered.short { --bar: var(--bad) }
