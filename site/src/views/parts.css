.line-name { display: flex; gap: .85rem; align-items: center }

/* It looks like the yellow label on a shelf's edge, in dark mode too. */
.shelf-tag { flex: none; min-width: 3rem; text-align: center; padding: .1rem .45rem; border-radius: 3px; background: #f9d957; color: #292200; font: 700 .85rem/1.5 var(--font-code); white-space: nowrap }

.item-name { min-width: 7rem; display: grid; line-height: 1.3; white-space: normal; overflow-wrap: anywhere }
.item-name b { font-weight: 600 }
.item-name small { color: var(--muted-foreground); font-weight: 400 }

.signed { font-variant-numeric: tabular-nums; white-space: nowrap }
.short { color: var(--short); font-weight: 600 }
.over { color: var(--over); font-weight: 600 }
