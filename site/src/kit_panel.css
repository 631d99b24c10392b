.riders { display: flex; align-items: center; gap: .375rem }
.riders label { margin-inline-end: auto }
.riders label, legend { font-weight: 600 }
.riders input { width: 3.75rem; font-size: 1.125rem; font-weight: 600; text-align: center }

.ticks { display: grid; grid-template-columns: repeat(auto-fill, minmax(8.5rem, 1fr)); gap: .125rem .25rem; --drawing-size: 1.875rem }
.tick { display: flex; align-items: center; gap: .5rem; padding: .25rem .5rem; border-radius: var(--radius); cursor: pointer; overflow-wrap: anywhere }
.tick input { margin: 0 }
.tick:hover { background: var(--secondary) }
.tick:has(:checked) { background: var(--selected) }
.tick:not(:has(:checked)) > :global(svg) { opacity: .45 }
