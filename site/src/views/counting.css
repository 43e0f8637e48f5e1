.count-progress { width: 14rem }

.steps { counter-reset: step }
.steps :global([role=tab])::before { counter-increment: step; content: counter(step) / ""; display: inline-grid; place-items: center; width: 1.35rem; height: 1.35rem; border-radius: 50%; background: var(--border); font-size: .75rem; font-weight: 700 }
.steps :global([aria-selected=true])::before { background: var(--primary); color: var(--primary-foreground) }

@media (max-width: 640px) {
  .count-progress { width: 100% }
}
