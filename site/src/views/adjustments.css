.bar-track { print-color-adjust: exact; position: relative; display: block; width: 100%; height: 1.75rem; background: linear-gradient(var(--input) 0 0) center / 1px 100% no-repeat }
.bar { position: absolute; inset: .35rem auto .35rem 50%; min-width: 2px; border-radius: 0 3px 3px 0; background: var(--over) }
.bar.loss { inset: .35rem 50% .35rem auto; border-radius: 3px 0 0 3px; background: var(--short) }
