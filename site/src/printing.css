.out-of-date { display: block; color: var(--destructive); font-size: 2rem }

/* This floats under the top bar, so that no tile moves under a thumb as it comes or goes. */
.behind {
  position: fixed;
  inset: calc(13 * var(--spacing)) 0 auto;
  z-index: 5;
  max-width: none;
  margin: 0;
  border-block: 2px solid var(--warning);
  background: var(--warning-soft);
  font-weight: 650;
  line-height: 1.2;
  text-align: center;
  pointer-events: none;
}
