.held-card { margin: 0; border-top: 3px solid var(--destructive); break-inside: avoid }
.held-card h3 { font-family: var(--font-sans); font-size: 1.6rem }
h2 small { font: 400 .9rem var(--font-sans); margin-inline-start: .25rem }
