.finish { display: grid; gap: 1rem; max-width: 52rem; margin: 1rem auto }
ul { margin: 0; padding: 0 }
li { display: flex; flex-wrap: wrap; gap: .5rem 1rem; align-items: center; padding-block: 1rem; border-bottom: 1px solid var(--border) }
li:first-child { padding-top: 0 }
li div { flex: 1 1 14rem }
li > :global(svg) { width: 1.6rem; height: 1.6rem; color: var(--amber) }
li.done > :global(svg) { color: var(--over) }
h2 { margin: 0; font-size: 1rem }
