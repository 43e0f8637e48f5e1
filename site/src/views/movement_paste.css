.assumptions { display: flex; flex-wrap: wrap; gap: 1rem }
.assumptions label { flex: 1 1 12rem }

.preview { display: grid; gap: .5rem; max-height: 14rem; margin: 0; padding: 0; overflow: auto; font-size: .9rem }
.preview li { display: grid; grid-template-columns: 4.75rem minmax(0, 1fr); gap: .5rem; align-items: baseline; overflow-wrap: anywhere }
