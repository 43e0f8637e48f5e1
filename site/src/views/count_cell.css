.count-cell { display: grid; grid-template-columns: minmax(0, 1fr) 5.5rem; gap: .15rem .75rem; align-items: center; width: 100% }

/* A phone zooms in on a field whose text is under 16px. The margin keeps the next row in view. */
input { width: 100%; height: 2.5rem; font: 16px var(--font-code); scroll-margin-block: 5.5rem }
.recount input { border-color: var(--amber); box-shadow: inset 4px 0 var(--amber) }
.recount input:placeholder-shown { background: color-mix(in srgb, var(--highlighter) 30%, transparent) }

.total { font-size: 1.05rem; font-weight: 700; font-variant-numeric: tabular-nums; color: var(--foreground) }
.total.muted { font-size: .85rem; font-weight: 400; color: var(--muted-foreground) }
small { grid-column: 1 / -1; color: var(--short); white-space: normal }
.count-cell:focus-within .waiting { display: none }

.question { grid-column: 1 / -1; display: flex; flex-direction: row; flex-wrap: wrap; gap: .5rem; min-width: 0; margin: .25rem 0; padding: .5rem; border: 0; border-radius: var(--radius); outline-offset: 0; scroll-margin-block: 5.5rem }

/* A legend that doesn't float sits on the fieldset's edge, where the outline is. */
legend { float: left; width: 100%; margin: 0; padding: 0; font-size: .85rem; font-weight: 400; color: var(--amber); white-space: normal }
button { flex: 1; flex-direction: column; gap: 0; height: auto; min-height: 2.75rem }
button span { font-size: .8rem; font-weight: 400; color: var(--muted-foreground) }
