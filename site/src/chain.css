.chain { display: block; margin: 0; padding: 0; list-style: none }
li { position: relative; margin: 0; padding: 0 0 .7rem; padding-inline-start: 1.6rem }
li:last-child { padding-bottom: 0 }
small { display: block; color: var(--muted-foreground); overflow-wrap: anywhere }
small a { color: inherit }

/* Each step is a cell of comb, with a line down to the next. */
li::after {
  content: "";
  position: absolute;
  top: .2rem;
  inset-inline-start: 0;
  width: 14px;
  height: 16px;
  background: var(--primary);
  clip-path: polygon(50% 0, 100% 25%, 100% 75%, 50% 100%, 0 75%, 0 25%);
}
li:first-child::after { background: var(--destructive) }
.gap::after { display: none }
li:not(:last-child)::before {
  content: "";
  position: absolute;
  top: .6rem;
  inset-inline-start: 6px;
  width: 2px;
  height: 100%;
  background: color-mix(in srgb, var(--primary) 50%, transparent);
}
