.points {
  display: grid;
  grid-template-columns: repeat(auto-fit, minmax(min(22rem, 100%), 1fr));
  gap: 1rem 2.5rem;
}

h3 { margin: 0 0 0.2rem; font: 600 0.9rem var(--font-sans); }
