.shelf { display: grid; grid-template-columns: repeat(auto-fill, minmax(9.5rem, 1fr)); gap: 1.5rem 0; padding: 0; list-style: none }
.shelf li { text-align: center; overflow-wrap: anywhere; --drawing-size: 1em }
.shelf a { display: block; color: inherit; text-decoration: none }
.shelf a:hover strong { color: var(--primary-text); text-decoration: underline }
.plank { display: grid; place-items: end center; width: 100%; height: 7.5rem; margin-bottom: .5rem; border-bottom: 7px solid var(--plank) }
.plank > :global(svg) { margin-bottom: calc(var(--drawing-size) * -.09) }
