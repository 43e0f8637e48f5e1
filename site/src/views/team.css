.team { display: grid; grid-template-columns: 25rem minmax(0, 1fr); gap: 1.25rem; align-items: start }
h2 { margin: 0; font-size: 1.1rem }
form { max-width: none }
.alert { overflow-wrap: anywhere }

.range { display: flex; gap: 1rem }
.range label { flex: 1; min-width: 0 }

.sheets-out li { flex-wrap: wrap }
.sheets-out li > div { flex: 1 1 12rem; overflow-wrap: anywhere }

@media (max-width: 860px) {
  .team { grid-template-columns: minmax(0, 1fr) }
}
