.held-card { margin: 0; border-top: 3px solid var(--destructive); break-inside: avoid }
.held-card h3 { margin: 0; font-family: var(--font-sans); font-size: 1.6rem }
.held-card h3 :global(.tag) { white-space: normal; overflow-wrap: anywhere }
h2 small { font: 400 .9rem var(--font-sans); margin-inline-start: .25rem }
.stats { display: grid; grid-template-columns: repeat(3, 1fr); column-gap: 1rem }
.at-a-glance a {
  padding: .4rem .7rem;
  border-radius: var(--radius);
  background: var(--destructive-fill);
  color: var(--destructive-foreground);
  font-size: 1.1rem;
  font-weight: 650;
  text-decoration: none;
}
.signs ul { padding: 0; list-style: none }
.signs li { margin: 0 }
