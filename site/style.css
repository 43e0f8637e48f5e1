@import "stet/look";

@palette { color: #1d6a52; gray: warm }

:root {
  --radius: 8px;
  --font-size: 15px;
  --font-code: ui-monospace, "SF Mono", Menlo, Consolas, "DejaVu Sans Mono", monospace;
  --paper: light-dark(#f6f3ea, #161513);
  --highlighter: light-dark(#f9d957, #6b5a12);
  --short: light-dark(#b3261e, #ff9c91);
  --over: light-dark(#1d6a52, #7fd6b4);
  --amber: light-dark(#8a5300, #f3bf62);
}

html, body { background: var(--paper) }
main, .masthead { padding-inline: max(1rem, (100% - 70rem) / 2) }
main { padding-block: 1.25rem }
main p { margin-block: 0 }

.masthead { display: flex; align-items: center; justify-content: space-between; height: 3.25rem; background: #17322a; color: #fff }
.masthead .brand { display: flex; gap: .5rem; align-items: center; color: inherit; font-weight: 700 }
.masthead .brand svg { color: #f9d957 }
.masthead button { border: 1px solid #fff5; background: transparent; color: inherit }

.title-bar { display: flex; flex-wrap: wrap; gap: .75rem 2rem; align-items: center; justify-content: space-between }
.title-bar h1 { overflow-wrap: anywhere }

textarea.paste { field-sizing: fixed; width: 100%; height: 8.5rem; font: .8rem/1.6 var(--font-code) }


.ledger { margin-inline: 0; border: 1px solid var(--border); border-radius: var(--radius); background: var(--background) }
.ledger tbody tr:has(input:focus) { --row-background: color-mix(in srgb, var(--primary) 8%, var(--background)) }

@media print, (width > 48rem) {
  .ledger tr > :first-child { padding-inline-start: .5rem }
  .ledger tr > :last-child { padding-inline-end: .5rem }
}

/* On a phone, a table's rows are cards. */
@media screen and (width <= 48rem) {
  .ledger tbody tr { padding-inline: .25rem }
  .sheet tbody tr { display: flex; flex-wrap: wrap; gap: .4rem .5rem; align-items: start }
  .sheet tbody tr > * { flex: 1 1 100%; order: 2 }
  .sheet tbody tr > :first-child { flex: 1 1 50%; order: 0 }
  .sheet tbody tr > .time-column { flex: none; order: 1 }
  .sheet td::before { display: none }
}

/* What goes with a line's name sits beside it, or under it on a tablet or on paper. */
.name-cell { display: flex; flex-wrap: wrap; gap: .25rem 1.5rem; align-items: center; white-space: normal }
.name-cell > * { flex: 1 1 15rem }

.sheet .holder { width: 100%; padding: .5rem .75rem; border: 1px dashed var(--input); border-radius: var(--radius); white-space: normal; overflow-wrap: anywhere }

.count-time { margin-inline: -.5rem; padding-inline: .5rem }
.count-time svg { width: .8rem; margin-inline-start: .2rem; opacity: .45 }

@media screen {
  .sheet { max-height: max(24rem, 100dvh - 19.5rem) }
  main:has(.tip) .sheet { max-height: max(24rem, 100dvh - 24rem) }
  .adjustments, .held-back { max-height: 80dvh }
}

@media screen and (width <= 48rem) {
  .sheet, main:has(.tip) .sheet { max-height: 85dvh }
}

@media print {
  html, body { background: none }
  .sheet input { min-width: 10rem }
  .masthead, .screen-only, .report button, .total.muted { display: none !important }
}
