.mixups { display: grid; grid-template-columns: repeat(auto-fill, minmax(min(19rem, 100%), 1fr)); gap: 1rem; margin: 0; padding: 0; outline: none }
li { display: flex; flex-direction: column; gap: .4rem; padding: .85rem 1rem 1rem; break-inside: avoid }
header, .mixup-side { display: flex; gap: 1rem; align-items: center; justify-content: space-between }
header { margin-bottom: .3rem }

.link-line { display: flex; gap: .85rem; align-items: center; color: var(--muted-foreground); font-size: .9rem }
.link-line :global(svg) { width: 3rem; height: 1.4rem }
.advice { margin-top: .4rem; padding-top: .7rem; border-top: 1px dashed var(--border); font-size: .9rem }
