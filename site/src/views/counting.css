.count-progress { width: 14rem }

.handed-in { display: flex; flex-wrap: wrap; gap: .5rem 1rem; align-items: center; justify-content: space-between }

.steps { counter-reset: step }
.steps :global([role=tab])::before { counter-increment: step; content: counter(step) / ""; display: inline-grid; place-items: center; width: 1.35rem; height: 1.35rem; border-radius: 50%; background: var(--border); font-size: .75rem; font-weight: 700 }
.steps :global([aria-selected=true])::before { background: var(--primary); color: var(--primary-foreground) }

/* A team is optional, so its tab isn't a numbered step. */
.with-team :global([role=tab]:last-of-type)::before { display: none }

@media (max-width: 640px) {
  .steps { gap: .75rem }
  .count-progress { width: 100% }
}
