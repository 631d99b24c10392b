.pair { display: grid; grid-template-columns: 6.5rem minmax(0, 1fr); gap: .75rem; align-items: start }
