.trail {
  --row: 2.75rem;
  --column: 6rem;
  display: grid;
  grid-template-columns: max-content repeat(var(--moves), var(--column)) minmax(1rem, 1fr);
  grid-template-rows: auto;
  grid-auto-rows: var(--row);
  overflow-x: auto;
  isolation: isolate;
  print-color-adjust: exact;
}
@media (width < 40rem) { .trail { --column: 3.25rem } }

/* On paper the columns share what the tags leave, so that none runs off the edge. A row that's
   left out closes up. */
@media print {
  figure { break-inside: avoid }
  .trail {
    --column: 2rem;
    grid-template-columns: max-content repeat(var(--moves-on-paper), minmax(0, 3.25rem)) minmax(1rem, 1fr);
    grid-auto-rows: auto;
  }
  .trail .name { height: var(--row) }
  .trail .day { text-align: start }
  .trail .arrow { justify-self: start; margin-inline-start: calc(var(--column) / 2 - 1px) }
}

.day { grid-row: 1; text-align: center; font-size: .8rem; color: var(--muted-foreground) }
.name {
  grid-column: 1;
  position: sticky;
  inset-inline-start: 0;
  z-index: 2;
  align-content: center;
  padding-inline-end: .75rem;
  background: var(--card);
}
.name small { display: block; line-height: 1 }

/* A lane begins with a cell of comb, in the middle of its first column. */
.lane {
  position: relative;
  align-self: center;
  margin-inline-start: calc(var(--column) / 2);
  border-top: 4px solid color-mix(in srgb, currentColor 30%, transparent);
  color: var(--destructive);
}
.lane.cleared { border-top-style: dashed; color: var(--success) }
.lane.destroyed { border-top-style: dotted; color: var(--muted-foreground) }
.lane::before {
  content: "";
  position: absolute;
  top: -11px;
  inset-inline-start: -8px;
  width: 16px;
  height: 18px;
  background: currentColor;
  clip-path: polygon(50% 0, 100% 25%, 100% 75%, 50% 100%, 0 75%, 0 25%);
}

/* An arrow leaves from the middle of one row, and stops just short of the middle of another. */
.arrow {
  position: relative;
  z-index: 1;
  justify-self: center;
  width: 2px;
  margin-block: calc(var(--row) / 2) calc(var(--row) / 2 + 16px);
  background: var(--foreground);
}
.arrow::after {
  content: "";
  position: absolute;
  inset: auto -4px -8px;
  height: 9px;
  background: inherit;
  clip-path: polygon(0 0, 100% 0, 50% 100%);
}
.arrow b { position: absolute; bottom: -.1rem; inset-inline-start: .55rem; font-size: .8rem }
.arrow.up { margin-block: calc(var(--row) / 2 + 10px) calc(var(--row) / 2) }
.arrow.up::after { inset-block: -8px auto; rotate: 180deg }
.arrow.up b { top: -.1rem }
