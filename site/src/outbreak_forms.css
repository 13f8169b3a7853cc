/* A yard may have hundreds of hives, so they scroll, and the form's buttons stay near. */
.ticks { margin: 0; padding: 0; list-style: none; border-block: 1px solid var(--border) }
@media screen { .ticks { max-height: 40dvh; overflow-y: auto } }
.ticks > li { margin: 0 }
.ticks > li + li { border-top: 1px solid var(--border) }
.tick { display: flex; flex-wrap: wrap; align-items: center; gap: 0 .75rem; padding-block: .65rem }
.tick > .end { margin-inline-start: auto }
.chain-ends { margin: 0; padding: 0; padding-inline-start: 1.85rem; list-style: none }
.chain-ends > li { margin: 0 0 .5rem; font-size: .9rem; overflow-wrap: anywhere }
.chain-ends small { display: block; color: var(--muted-foreground) }
