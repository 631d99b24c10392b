@media screen { .serve { display: grid } }
.serve { grid-template-columns: repeat(2, minmax(0, 1fr)); gap: .75rem; align-items: start }
.serve > *, .meal h2, .meal h3 { margin-block: 0 }
.serve > .dish, .serve > .row, .serve > :global(.form-error) { grid-column: 1 / -1 }
.dish { display: grid; gap: .375rem }
.dish :global(input) { width: 100% }

.contents { margin-block: 0; padding-block: .25rem; list-style: none }
.contents li { break-inside: avoid }
.contents li + li { border-top: 1px solid var(--border) }
.contents a { display: grid; grid-template-columns: 8.5em minmax(0, 1fr); gap: .75rem; padding-block: .75rem; color: inherit; text-decoration: none; overflow-wrap: anywhere }
.contents strong { color: var(--primary) }
.contents a:hover strong { text-decoration: underline }
@media print { .contents a { padding-block: .25rem } }

.meal { --gap: .75rem; margin-top: .75rem; scroll-margin-top: 1rem }
.meal h2, .meal h3 { font-family: var(--font-heading); overflow-wrap: anywhere }
.meal h2 { font-size: 1.375rem; color: var(--ochre) }
.meal h3 { font-size: 1.25rem }
.heading { break-after: avoid }
.riders { --gap: .25rem }
.riders label { display: flex; align-items: center; gap: .5rem }
.riders input { width: 3.75rem; font-weight: 600; text-align: center }
.riders input::placeholder { font-weight: 400 }

.pot { align-items: center }
.pot label { display: flex; align-items: center; gap: .5rem }
.pot select { width: auto; max-width: 55vw; text-overflow: ellipsis }
.unusable { overflow-wrap: anywhere }
