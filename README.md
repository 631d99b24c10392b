# Ladles, Bowls and Pots

A recipe book for the cooks on a Mongolian horse trek, written in the camp's own vessels.

Cooks add the vessels, write recipes in them, and record comparisons such as "5 ladles fill the blue bowl", which the head cook confirms. For a trip, a cook ticks what she's packing and enters the number of riders. Each recipe is then rewritten in whole and half measures of those vessels, with its potfuls and any shortfall or excess, ready to copy or print. [NOTES.md](NOTES.md) has the rules.

## Starting it

    ADMIN_EMAIL=you@example.com ADMIN_PASSWORD=a-long-password stet run --watch

Open http://127.0.0.1:8081 and sign in with those, which makes you the head cook. An empty book offers to load a sample camp. Other cooks create their own accounts, with a code that's mailed to them, and `stet run` prints that mail. The server also starts with no settings, but then there's no head cook to confirm anything. Head cooks can demote or disable each other.

`stet test` runs the tests, and `stet prove` the proofs. The tests and `--watch` need Node 22.15 or later. After `stet build`, slow/largest.py fills a server to its limits and times it.

## What's proved
Of every mutation, taking Stet's store and sign-in on trust:
- Only a recipe's author or a head cook changes or deletes it, and its author never changes. A change to a trip changes no recipe.
- Only a head cook confirms a comparison or sets one aside. Its figures never change, and it isn't deleted while it's confirmed.
- The confirmed comparisons never contradict each other: there are always sizes that would make them all true at once. The check for that refuses only a set that has no such sizes.
- A vessel counts as in use just when a recipe or a comparison names it. It's then changed only by a head cook, and every vessel that's named exists.
- Only its own cook changes a trip. One function can look inside a trip, and it opens only those of the cook that it's given.

Of the steps of converting, each by itself:
- The list of comparisons that sizes are worked out from has every confirmed one, and no other.
- If those comparisons are true of the real vessels, then so are the sizes, exactly. No vessel that they join is left out.
- Scaling an amount to the riders loses nothing.
- Rounding gives whole and half measures of the vessels that it's offered, which are all the packed ones that the amount converts to, at their true sizes. It's out by at most 2% or a quarter of the smallest of them, whichever is more. It declines only an amount that's under a quarter of every one.
- If rounding is out by more than 2%, then no whole and half measures of one or two of the vessels that it's offered are closer.
- An amount gets a shortfall or an excess exactly when the rounding changed it, and on the right side.
- The potfuls hold the volumes that they're counted for, and one fewer wouldn't.

## What's only tested
- That those steps are put together correctly, so that an amount is rounded just once. A test compares the result with a model that knows each vessel's true size.
- Which close-enough measure is chosen. A test compares it with a model that tries every way.
- Which ingredients and which pot the potfuls are counted for, and how numbers are read and worded.
- Which rank counts as a head cook, that people can do what they're allowed to, and that no reply gives away a trip or an email address.
- The whole page, and what happens with a screen that's out of date, a lost reply or a restart.

## Finding your way
- src/state.stet has the saved data, src/rules.stet what every change has to satisfy, and src/access.stet who may do what.
- src/measure/ does the converting, in the order sizes, kit, scale, rounding, lines and rewriting. It knows nothing of the server.
- The other files in src/ export what the screens in site/src/ call, and share/ has what both sides use.

The page uses Stet's look, data table, pagination, sortable list, dialogs, tabs, toasts and tooltips. It leaves out the combobox, since a kit is ticked from drawings that should all be in view, and a plain select does for picking one vessel on a phone. Ingredients and accounts are lists and not data tables, since they're short, and a recipe's order is its author's.

## Putting it online
Stet's pages are experimental, and `stet doc KNOWN.pages` lists their known bugs.

For a hosting service, run `stet release --verify --target x86_64-linux-gnu` and then `stet deploy docker`, which adds a Dockerfile and out/backup. Ship everything in out/, and give it these settings. `stet doc DEPLOY BACKUPS` has the rest.
- HOST=0.0.0.0 serves other machines, and PORT is 8080 by default. HOSTS lists the names that people call it by, separated by commas, such as notes.example.com or a router's nas.lan or nas.fritz.box. The server refuses any other, apart from an address or a local name such as localhost.
- STET_BEHIND_PROXY=https says that a proxy in front of it handles TLS. With no proxy, as on a local network, set it to `none`. Passwords and cookies then travel unencrypted.
- DATA is the folder that it saves in, which has to be on a disk that lasts. After the first start, set DATA_THERE=1, so that it won't start empty if that disk is missing. Back it up with `out/backup --from FOLDER --to NEW_FOLDER`, and never with cp.
- ADMIN_EMAIL and ADMIN_PASSWORD add a head cook. Use an address that's yours, since its mail can reset the password. If no head cook can sign in, a new address adds another.
- SMTP is the mail relay's HOST:PORT, and SMTP_LOGIN is user:password@HOST if it needs a login. MAIL_FROM is the sender's address, and SITE_URL is where a mail's links lead.
