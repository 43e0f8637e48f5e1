.movements { display: grid; grid-template-columns: 25rem minmax(0, 1fr); gap: 1.25rem; align-items: start }
.timing { display: grid; justify-items: start }
.moved { white-space: nowrap }

@media (max-width: 1100px) {
  .movements { grid-template-columns: minmax(0, 1fr) }
}
