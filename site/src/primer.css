.primer {
  grid-column: 1 / -1;
  display: grid;
  grid-template-columns: repeat(auto-fit, minmax(15rem, 1fr));
  gap: 1rem 2.5rem;
  padding: 1rem;
}
p { margin: 0.25rem 0 0; color: var(--faint); line-height: 1.55 }
