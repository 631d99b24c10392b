.foods { --gap: .5rem }
.foods h2 { font-family: var(--font-heading); font-size: 1.375rem; break-after: avoid }
li { break-inside: avoid }
.what { font-weight: 600 }
small { display: block }
.parts { display: grid; gap: .25rem }
.note { margin-block: 0 }

label { grid-column: 2; justify-self: start; padding-block: .375rem; font-size: .875rem; font-weight: 400 }

@media screen and (min-width: 64rem) {
  .foods .lines > li { grid-template-columns: minmax(0, 2fr) minmax(0, 3fr) auto }
  label { grid-column: 3; padding-block: 0 }
}
