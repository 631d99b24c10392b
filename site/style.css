@import "stet/look";

/* The blue of a khadag scarf, on the warm grays of felt. */
@palette { color: #1f5fa8; gray: warm }

:root {
  --font-heading: "Iowan Old Style", "Palatino Linotype", Palatino, Charter, Georgia, serif;
  --font-size: 15px;
  --felt: #f7f1e5;
  --paper: #fffdf8;
  --ochre: #a84a14;
  --plank: #c79a62;
  --outline: #33291f;
}

@media screen and (prefers-color-scheme: dark) {
  :root { --felt: #1c1916; --paper: #26221e; --ochre: #e8a061; --plank: #6d5234; --outline: #d9cfc0 }
}

body, .shell { background: var(--felt) }
.card { background: var(--paper) }
h1 { font-size: 2rem }

/* The band under the bar is the alkhan khee, the hammer pattern that edges a ger's door. */
.shell > header { margin-bottom: 12px; background: var(--paper); border-bottom: 0; position: relative }
.shell > header::after {
  content: "";
  position: absolute;
  inset: 100% 0 auto;
  height: 12px;
  background: url(./hammer.svg) #b4531a;
}
.brand { font-family: var(--font-heading); font-size: 1.125rem }
.account > a { display: flex; align-items: center; gap: .5rem; color: inherit; text-decoration: none }

dialog.roomy { width: 36rem }
.buttons { --gap: .25rem }
.equation > span { display: inline-block }

/* Signing in */
.sign-in { width: 100%; max-width: 24rem; margin-inline: auto }
.signed-out { visibility: hidden }
.sign-in-again { width: 26rem; border: 0; background: none; box-shadow: none }
.sign-in-again[open] { display: grid; gap: 1rem }
.sign-in-again > .row { order: -1 }
.sign-in-again::backdrop { background: var(--background) }
fieldset[name=code] { display: contents }
