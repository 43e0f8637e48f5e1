.report { --gap: 1.75rem; padding-bottom: 3rem }
section { --gap: .75rem }
.stats > div { padding-top: 0; border: 0 }
