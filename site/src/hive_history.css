.history > li { flex-wrap: nowrap; align-items: start; gap: .75rem }
.history > li > :global(svg) { flex: none; margin-top: .2rem }
.history > li > div { flex: 1; min-width: 0; overflow-wrap: anywhere }
.history :global(small) { white-space: normal }
.day { flex: none; width: 3.5rem }
