.report { --gap: 1.75rem; padding-bottom: 3rem }
section { --gap: .75rem }
