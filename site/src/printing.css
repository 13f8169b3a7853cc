.out-of-date { display: block; color: var(--destructive); font-size: 2rem }
