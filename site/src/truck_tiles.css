.tiles { display: grid; grid-template-columns: repeat(auto-fill, minmax(5rem, 1fr)); gap: .6rem }

/* A tile is a hive box with its lid, and is large enough for a gloved thumb. */
.tile {
  display: grid;
  place-content: center;
  gap: .1rem;
  min-height: 4.75rem;
  padding: .25rem;
  border: 1px solid var(--lid);
  border-top-width: 7px;
  border-radius: 4px;
  text-align: center;
  overflow-wrap: anywhere;
}
.tile b { font-size: 1.1rem; font-variant-numeric: tabular-nums }
.tile small { display: flex; align-items: center; justify-content: center; gap: .2rem; color: inherit }
.tile:disabled { border-style: solid dashed dashed; opacity: .55 }

.free { --lid: var(--input); background: var(--card) }
.free:enabled:hover { background: var(--selected) }
.loaded { --lid: var(--primary-text); background: var(--primary); color: var(--primary-foreground) }
.held {
  --lid: var(--destructive);
  color: var(--destructive);
  background: repeating-linear-gradient(-45deg, var(--destructive-soft) 0 8px, var(--card) 8px 12px);
}

/* A warning keeps a tile's size, so that no other tile moves when it comes. */
.sick small { font-size: .75rem; line-height: 1 }
.sick { --lid: var(--warning); border-color: var(--warning); padding-block: 0 }
.sick.free { background: var(--warning-soft) }
