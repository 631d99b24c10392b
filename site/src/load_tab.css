.foods { --gap: .5rem }
.foods h2 { font-family: var(--font-heading); font-size: 1.375rem; break-after: avoid }
li { break-inside: avoid }
.what { font-weight: 600 }
small { display: block }
.parts { display: grid; gap: .25rem }
