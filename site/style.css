@import "stet/look";

/* The blue of a khadag scarf, on the warm grays of felt. */
@palette { color: #1f5fa8; gray: warm }

:root {
  --font-heading: "Iowan Old Style", "Palatino Linotype", Palatino, Charter, Georgia, serif;
  --font-size: 15px;
  --felt: #f7f1e5;
  --paper: #fffdf8;
  --ochre: #a84a14;
  --plank: #c79a62;
  --outline: #33291f;
}

@media screen and (prefers-color-scheme: dark) {
  :root { --felt: #1c1916; --paper: #26221e; --ochre: #e8a061; --plank: #6d5234; --outline: #d9cfc0 }
}

html, body, .shell { background: var(--felt) }
.card { background: var(--paper) }
h1 { font-size: 2rem; overflow-wrap: anywhere }
.flow > section { border-top: 1px solid var(--plank) }
.card.stack > *, .tile > * { margin-block: 0 }

/* The band under the bar is the alkhan khee, the hammer pattern that edges a ger's door. */
.shell > header { margin-bottom: 12px; background: var(--paper); border-bottom: 0; position: relative }
.shell > header::after {
  content: "";
  position: absolute;
  inset: 100% 0 auto;
  height: 12px;
  background: url(./hammer.svg) #b4531a;
}
.brand { font-family: var(--font-heading); font-size: 1.125rem }
.shell nav .badge { padding-inline: .5em; border-radius: 1rem; background: #b4531a; color: #fff }
.account > a { display: flex; align-items: center; gap: .5rem; color: inherit; text-decoration: none }

dialog.roomy { width: 36rem }
.buttons { --gap: .25rem }
a.unmarked { color: inherit; text-decoration: none }
a.unmarked:hover { text-decoration: underline }

.eyebrow { color: var(--ochre); font-size: .75rem; font-weight: 600; letter-spacing: .06em; text-transform: uppercase }
.filters > input { flex: 0 1 20rem; min-width: 9rem }
.filters > select { width: auto }

/* A tile's title is a link that covers the whole tile. */
.tiles { display: grid; grid-template-columns: repeat(auto-fill, minmax(min(19rem, 100%), 1fr)); gap: 1rem; padding: 0; list-style: none }
.tile { position: relative; display: flex; flex-direction: column; gap: .375rem; overflow-wrap: anywhere }
.tile:hover { border-color: var(--ochre) }
.tile h2 { font-family: var(--font-heading); font-size: 1.375rem }
.tile h2 a { color: inherit; text-decoration: none }
.tile h2 a::after { content: ""; position: absolute; inset: 0 }
.tile > .tile-foot { display: flex; align-items: end; justify-content: space-between; gap: .75rem; margin-top: auto; padding-top: .5rem }
.drawings { display: flex; flex-wrap: wrap; justify-content: end; --drawing-size: 1.875rem }

/* A recipe's ingredients and steps, whether it's the original or is rewritten */
.recipe { --gap: .75rem; break-inside: avoid }
.recipe h2 { font-family: var(--font-heading); font-size: 1.375rem; overflow-wrap: anywhere }
.lines { padding: 0; list-style: none }
.lines > li { display: grid; grid-template-columns: minmax(0, 2fr) minmax(0, 3fr); gap: 0 1rem; align-items: baseline; padding: .5rem 0; border-top: 1px solid var(--border); overflow-wrap: anywhere }
/* The delay keeps a quick save from making the lines flicker. */
.lines.outdated { opacity: .35; transition: opacity .2s .4s }
.lines b { font-size: 1.125em }
.steps { display: grid; gap: .375rem; padding-inline-start: 1.5rem; overflow-wrap: anywhere }
.steps:empty { display: none }
.steps ::marker { color: var(--ochre); font-weight: 600 }

@media print {
  .no-print, .shell > header { display: none }
  html, body, .shell, .card { background: none }
}

/* Signing in */
.sign-in { width: 100%; max-width: 24rem; margin-inline: auto }
.signed-out { visibility: hidden }
.sign-in-again { width: 26rem; border: 0; background: none; box-shadow: none }
.sign-in-again[open] { display: grid; gap: 1rem }
.sign-in-again > .row { order: -1 }
.sign-in-again::backdrop { background: var(--background) }
