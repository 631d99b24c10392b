hgroup { text-align: center }
.still-life { display: flex; align-items: end; justify-content: center; max-width: 24rem; margin: 0 auto 1.25rem; border-bottom: 7px solid var(--plank); font-size: min(4.5rem, 18vw); --drawing-size: 1em }
.still-life > :global(svg) { margin-bottom: -.09em }
p { margin-inline: auto }
