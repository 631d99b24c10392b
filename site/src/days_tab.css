@media screen { .serve { display: grid } }
.serve { grid-template-columns: repeat(2, minmax(0, 1fr)); gap: .75rem; align-items: start }
.serve > *, .meal h2, .meal h3 { margin-block: 0 }
.serve > .dish, .serve > .row, .serve > :global(.form-error) { grid-column: 1 / -1 }
.dish { display: grid; gap: .375rem }
.dish :global(input) { width: 100% }

.meal { --gap: .75rem; margin-top: .75rem }
.meal h2, .meal h3 { font-family: var(--font-heading); overflow-wrap: anywhere }
.meal h2 { font-size: 1.375rem; color: var(--ochre) }
.meal h3 { font-size: 1.25rem }
.heading { break-after: avoid }
.riders { --gap: .25rem }
.riders label { display: flex; align-items: center; gap: .5rem }
.riders input { width: 3.75rem; font-weight: 600; text-align: center }
.riders input::placeholder { font-weight: 400 }

.pot label { display: flex; align-items: center; gap: .5rem; min-width: 0 }
.pot select { width: auto; min-width: 0; text-overflow: ellipsis }
.unusable { overflow-wrap: anywhere }
