.setup { display: grid; grid-template-columns: minmax(0, 5fr) minmax(0, 6fr); gap: 3.5rem; align-items: start; padding-top: 2.5rem }

.introduction { display: grid; gap: 1.75rem }
h1 { margin: 0; font-size: clamp(2rem, 4vw, 2.75rem); line-height: 1.15 }
h1 em { font-style: normal; display: inline-block; background: linear-gradient(transparent 62%, var(--highlighter) 62% 92%, transparent 0) }
.introduction ul { display: grid; gap: 1.1rem; margin: 0; padding: 0; list-style: none }
.introduction li { display: flex; gap: 1rem; color: var(--muted-foreground) }
.introduction li > :global(svg) { flex: none; width: 1.5rem; height: 1.5rem; color: var(--primary-text) }
.introduction b { color: var(--foreground) }

form { max-width: none }
.fields { display: flex; flex-wrap: wrap; gap: 1rem; align-items: start }
.fields label { flex: 1 1 8rem; min-width: 0 }
.fields label:first-child, .fields label:has([type=datetime-local]) { flex-basis: 13rem }
footer { justify-content: space-between; align-items: center }

.list-field { --gap: .5rem }
.loaded-file { display: flex; gap: .6rem; align-items: center; padding: 1rem; border: 1px dashed var(--input); border-radius: var(--radius) }
.loaded-file b { flex: 1; overflow-wrap: anywhere }
.problems { margin: 0; padding: 0; list-style: none }
.cost-question, .headings { min-width: 0; overflow-wrap: anywhere }
.headings { font-size: .85rem }
.headings ul { display: flex; flex-wrap: wrap; gap: .15rem 1rem; margin: 0 0 .15rem; padding: 0; list-style: none }
.headings li { margin: 0 }

@media (max-width: 860px) {
  .setup { grid-template-columns: minmax(0, 1fr); gap: 2rem; padding-top: 1.5rem }
}
