.count-cell { display: grid; grid-template-columns: minmax(0, 1fr) 5.5rem; gap: .15rem .75rem; align-items: center; width: 100% }

/* A phone zooms in on a field whose text is under 16px. The margin keeps the next row in view. */
input { width: 100%; height: 2.5rem; font: 16px var(--font-code); scroll-margin-block: 5.5rem }
.recount input { border-color: var(--amber); box-shadow: inset 4px 0 var(--amber) }
.recount input:placeholder-shown { background: color-mix(in srgb, var(--highlighter) 30%, transparent) }

.total { font-size: 1.05rem; font-weight: 700; font-variant-numeric: tabular-nums; color: var(--foreground) }
.total.muted { font-size: .85rem; font-weight: 400; color: var(--muted-foreground) }
small { grid-column: 1 / -1; color: var(--short); white-space: normal }
.count-cell:focus-within .waiting { display: none }
