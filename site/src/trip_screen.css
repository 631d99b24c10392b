.trip { display: grid; gap: 1.5rem; align-items: start }
.panel { padding-top: 1rem }

@media screen and (min-width: 52rem) {
  .trip { grid-template-columns: 18rem minmax(0, 1fr) }
  .trip > :global(aside) { position: sticky; top: 1rem; max-height: calc(100dvh - 2rem); overflow: auto }
}
