.start { height: 2.75rem; padding-inline: 1.25rem; font-size: 1rem }

.tip { display: flex; flex-wrap: wrap; gap: .5rem 1rem; align-items: center; padding: .45rem .5rem .45rem 1rem; border-radius: var(--radius); background: color-mix(in srgb, var(--highlighter) 35%, var(--card)); font-size: .9rem }
.tip p { flex: 1 1 18rem }
.tip button { background: var(--card) }

.shelf { display: flex; gap: 4px; align-items: end; width: 100%; height: 2.4rem; padding-inline: .5rem; border-bottom: 4px solid #8d939a; print-color-adjust: exact }
.case { flex: none; width: 30px; height: 25px; border: 1px solid #9a7040; border-radius: 2px; background: linear-gradient(#efdcb6 0 0) top / 6px 10px no-repeat, linear-gradient(#fff 0 0) 18px 16px / 7px 4px no-repeat, #d2a468 }
.loose { flex: none; width: 9px; height: 17px; border-radius: 3px 3px 1px 1px; background: linear-gradient(#245c4b 20%, #4aa183 0 42%, #e9f5ef 0 68%, #4aa183 0) }
.case + .loose { margin-inline-start: 6px }
