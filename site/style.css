@import "stet/look";

/* Honey is for the app itself, which leaves red to mean that a hive is held. */
@palette { color: #e9a21b; gray: warm }

:root {
  --font-size: 15px;
  --font-heading: "Iowan Old Style", Charter, "Palatino Linotype", Georgia, serif;
}

.emblem { width: 2.75rem; height: 2.75rem; color: var(--primary-text); fill: var(--primary) }

/* Layout */
.pair { display: grid; grid-template-columns: 1fr 1fr; gap: 1rem }
.pair > * { min-width: 0 }
.cards {
  display: grid;
  grid-template-columns: repeat(auto-fill, minmax(min(20rem, 100%), 1fr));
  gap: 1rem;
}
.cards > * { margin: 0; align-content: start }
ul.cards { padding: 0; list-style: none }
.link-card { position: relative; margin: 0; --gap: .5rem }
.link-card:hover { border-color: var(--ring) }
.link-card h3 a { color: inherit; text-decoration: none }
.link-card h3 a::after { content: ""; position: absolute; inset: 0 }
.notice { display: flex; flex-wrap: wrap; align-items: center; gap: .5rem .75rem }
.notice > p { flex: 1 1 14rem; max-width: none; font-weight: 600 }
.notice > :is(button, .button) { background: var(--card) }
@media print { .not-on-paper { display: none } }
@media screen { .on-paper { display: none } }

/* A hive's tag looks the same wherever it's written. */
.tag { font-weight: 650; font-variant-numeric: tabular-nums; white-space: nowrap }

a.tag { color: inherit; text-decoration-color: var(--primary) }
.struck { text-decoration: line-through; color: var(--muted-foreground) }
.strike-note { display: block; color: var(--muted-foreground) }

/* Recording a move */
.move-form {
  display: grid;
  grid-template-columns: 1fr 1fr;
  align-items: start;
  gap: .75rem;
  max-width: none;
}
.move-form > * { min-width: 0 }
.move-form > button { margin-top: 1.7rem }
.move-form > :is(.form-error, .alert) { grid-column: 1 / -1 }
@media (width >= 60rem) {
  .move-form { grid-template-columns: 1fr 1fr 5rem 10rem 1.5fr auto }
}

/* Signing in */
.sign-in { width: 100%; max-width: 24rem; margin-inline: auto }
.signed-out { visibility: hidden }
.sign-in-again { width: 26rem; border: 0; background: none; box-shadow: none }
.sign-in-again[open] { display: grid; gap: 1rem }
.sign-in-again > .row { order: -1 }
.sign-in-again::backdrop { background: var(--background) }
