# Ladles, Bowls and Pots

A recipe book for the cooks on a Mongolian horse trek, written in the camp's own vessels.

Cooks add the vessels, write recipes in them, and record comparisons such as "5 ladles fill the blue bowl", which the head cook confirms. For a trip, a cook ticks what she's packing and enters the number of riders. Each recipe is then rewritten in whole and half measures of those vessels, with its potfuls and any shortfall or excess, ready to copy or print. In the trip's Days tab she serves dishes at meals, and can choose the pot for each. To load adds up what they all take of each food, in those pots. [NOTES.md](NOTES.md) has the rules.

## What counts as one food
The load goes by names alone. A food is an ingredient's name before its first comma, or the whole name if that's blank, whatever its case, its spaces or any invisible characters. So "Flour, for the noodles" and "flour" share a line. That rule has limits:
- Other wordings get lines of their own. "Milk" and "Warm milk" aren't added, and nor are "Onion" and "Onions", "Flour (sifted)" and "Flour", or "Öröm" and "Orom". Load both lines, or write "Milk, warm".
- Different foods share a line if they differ only after the comma, as "Flour, wheat" and "Flour, barley" do. The line lists the names that it adds up, but not how much there is of each. Write "Barley flour" to keep it apart.
- A name that lists several foods isn't split. "Salt and pepper" is one food, and "Carrot, cabbage" counts as Carrot. Only a plain comma ends a food's name, and not one such as "，".
- Nothing knows how much room a counted onion takes, or that chopping changes it. Amounts that can't be compared are separate parts of one line, and she loads them all.
- The order is that of the letters without their accents, which puts Cyrillic after Latin, and ө and ү after я.
- A "found on the way" mark goes by the name too, so a food that's renamed in its recipe has to be marked again.

## Starting it

    ADMIN_EMAIL=you@example.com ADMIN_PASSWORD=a-long-password stet run --watch

Open http://127.0.0.1:8081 and sign in with those, which makes you the head cook. An empty book offers to load a sample camp. The server also starts with no settings, but then there's no head cook to invite anyone.

A new cook gets in only by invitation. A head cook opens Cooks, and enters her name and email address under "Invite someone". She's mailed a link, which lasts a week, and chooses her password there. `stet run` prints that mail. Accounts from when anyone could join still work, so look through Cooks and disable any stranger's. Head cooks can demote or disable each other too.

`stet test` runs the tests, and `stet prove` the proofs. The tests and `--watch` need Node 22.15 or later. After `stet build`, slow/largest.py fills a server to its limits and times it.

The book holds up to 300 vessels. One chain of confirmed comparisons through hundreds of them makes some screens heavy for a phone: a vessel's own screen, or the list of comparisons, can then be 14 MB or more. In such a book, a trip with 150 servings of 30 ingredients can take the server from 2 to 20 seconds for Days or To load, while other requests on that core wait. In the sample camp, 150 servings take about 10 ms.

## What's proved
The proofs take Stet's store and sign-in on trust. They cover the calls that return, so that none panics or runs too long is only tested.

Of accounts:
- A request to join is always refused.
- src/main.stet lists the library's functions that add an account. The compiler checks that they're called only to invite someone, or to add the head cook from the settings. That only a head cook can invite is only tested.

Of every mutation:
- Only a recipe's author or a head cook changes or deletes it, and its author never changes. A change to a trip changes no recipe.
- Only a head cook confirms a comparison or sets one aside. Its figures never change, and it isn't deleted while it's confirmed.
- The confirmed comparisons never contradict each other: there are always sizes that would make them all true at once. The check for that refuses only a set that has no such sizes.
- A vessel counts as in use just when a recipe or a comparison names it. It's then changed only by a head cook, and is never deleted. Recipes and comparisons name only vessels that exist.
- Only its own cook changes a trip, which includes its meals, its pots and its marks. One function can look inside a trip, and it opens only those of the cook that it's given.
- An account that was never given a role doesn't count as a head cook.

The rules in src/rules.stet are also checked at run time, on every change. Rows that another release saved are checked at the start, for agreement and for vessels that exist.

Of every card that the server sends, for the saved recipe and the cook's own trip, or in Days for that meal's riders and her choice of pot, whatever the vessels really hold, so long as the confirmed comparisons are true of them:
- Each ingredient has its line. It's converted just when a chain of confirmed comparisons leads to a packed vessel. Otherwise it's scaled, and marked as not converted.
- It's given in whole and half measures of one or two such vessels, and never as nothing. If it's under a quarter of every one, it's marked as too little, and given as a share of the smallest. Things that are counted are rounded the same way.
- It's rounded once. The measures, read from their words, are within 2% of the recipe's exact amount for these riders. Or else they're within a quarter of the smallest such vessel, and no halves of one or two of them are closer.
- A line in whole and half measures has a shortfall or an excess just when it isn't exact, on the right side and worked out from the exact amount. It's marked as large just when it's over 10%.
- Potfuls are counted just when something goes in the pot, and a packed pot can be compared with all of it. They hold the exact amounts, and one fewer wouldn't.
- They're in the pot that she chose for that serving, whenever it's such a pot. Otherwise, and on every card outside Days, no such pot takes fewer than the card's, and no smaller one takes as few.
- Where potfuls are counted, the card names as left out all the things that are counted, such as onions, in the recipe's order, and nothing else. It's marked as having little room to boil just when the exact amounts fill the card's pot to more than 90%.
- If there are several potfuls, all that's said above of a line holds for each potful's exact share too.
- The whole meal's line gives what the potfuls take just when their whole and half measures come to more than 2% above its own. That's the potful's vessels, with each number multiplied by the number of potfuls. No other line gives it.
- So where a potful has whole and half measures, a cook who packs what the whole meal's line tells her needs at most 2% more. If it gives what the potfuls take, that's exactly what she needs.
- There's a warning about the brim just when the rounded amounts wouldn't fit, and it says how far over they go.

A cook who asks for one card is refused only if the recipe doesn't exist or she has no such trip.

The proof of a card stops at the server's reply. It covers the words for whole and half measures and for the number of potfuls. For a difference, an overflow, a pinch or an unconverted amount, it covers the exact fraction that's put into words, and not those words. It covers which vessel is meant, and not the name that's shown for it.

Of choosing a pot, or going back to the suggested one:
- It's refused just when she has no such trip, the dish isn't in that meal, or she names a pot that can't be used. A pot can be used if it's packed, something goes in it, and it can be compared with all of that.
- Otherwise that serving then has her choice. Every other serving keeps its dish, its riders and its pot, and the kit, the recipes, the vessels, the comparisons and all other trips stay as they were. A card in Days depends on nothing else.

Of the load, on the same terms, for every dish at each meal of the cook's own trip, and once for a dish that's in no meal:
- Every ingredient has a part on the line for its food, and that part is never less than the servings take from it. That counts the very cards that Days shows, with the pots that she chose, each line by the whole meal's measure or by all its potfuls', whichever is more. A pinch or an unconverted amount counts at its exact value, and not at an "about" figure.
- A part adds up only what's counted, or what's in one vessel that isn't converted, or what's in vessels that confirmed comparisons join to the same packed one. It's marked as not converted just when none lead to a packed vessel.
- What's counted is the least whole number that's enough, and what isn't converted the least number of halves.
- The rest is in whole and half measures of one or two packed vessels. It's at most 5% over, or else no such measures that are enough come to less. Just when it's under a quarter of the smallest, it's the least 1/N of that one that's enough.
- Any excess in whole and half measures is shown, and worked out from the exact total.
- A cook who asks for her load is refused only if she has no such trip.

That proof also stops at the server's reply, and covers the same words as a card's. It takes the trip's meals as they're read from the store, and it shares with the code the function that says which food a name is. Both are only tested.

## What's only tested
- Which close-enough measure is chosen, for a card or for the load. A test compares it with a model that tries every way.
- How fractions and percentages are worded, and how a typed amount is read. Tests read drawn numbers back.
- The rest of a card, such as its title, the sentences around its figures, the number of riders that it states, the vessels' names, how full a pot is, which other pots are listed and in what order, and which ingredients are named as uncompared, and the text that's copied. So is that a choice of pot leaves the whole meal's measures as they were. A test draws camps, recipes and choices, and compares whole cards with a model.
- Which names are one food, how its line is spelled and ordered, which names it lists, that no line or part is there twice or without need, and what's found on the way. A test draws camps and servings, and compares whole loads with a model.
- Serving a dish, taking it out, a meal's own riders, and what leaves with a dish. A test draws such steps, and compares the server with a plain list.
- That a choice of pot lasts through other changes, and is forgotten when its dish leaves the meal or its pot is deleted. A test draws choices, packing and serving, and compares Days with a plain list.
- Which recipes are on a menu or a page of the book, and what the shelf and the list of comparisons show.
- That people can do what they're allowed to. A test draws what three cooks do with comparisons, and compares the server with a plain list.
- That a late decision on a comparison doesn't undo a newer one, and that a comparison is replaced only by one that disagrees with it.
- That a visitor is refused by every route but those for signing in and choosing a password, that only head cooks manage accounts, and that no reply gives away a trip or an email address.
- That a stranger is sent no mail, and that a cook who joined by herself still gets in.
- The limits of the book and of a trip, and that no two vessels have the same name. The mutations check those.
- That what's deleted stays out of the trips that had it, which relies on no id being used twice.
- The whole page, and what happens with a screen that's out of date, a lost reply or a restart.

## Finding your way
- src/state.stet has the saved data, src/rules.stet what every change has to satisfy, and src/access.stet who may do what.
- src/measure/ does the converting, in the order sizes, kit, scale, rounding, lines and rewriting, and then for the load rounding_up and loading. It knows nothing of the server.
- What's claimed of a card is spelled out in src/measure/truth.stet and promise.stet, and of the load in load_promise.stet. The lemmas are in ratios.stet and src/measure/proofs/.
- The other files in src/ export what the screens in site/src/ call, and share/ has what both sides use.

The page uses Stet's look, data table, pagination, sortable list, dialogs, tabs, toasts and tooltips, and its combobox for picking a dish. It leaves that out for vessels, since a kit is ticked from drawings that should all be in view, and a plain select does for picking one on a phone. Ingredients and accounts are lists and not data tables, since they're short, and a recipe's order is its author's. So is the load, which has one fixed order, is read and printed whole, and should look like the cards that it adds up. The list of meals in Days is links in order of time, with nothing to sort or filter, so it isn't a data table either. A pot is chosen with a plain select, since its options need none of the markup that the menus' Select is for.

## Putting it online
Stet's pages are experimental, and `stet doc KNOWN.pages` lists their known bugs.

For a hosting service, run `stet release --verify --target x86_64-linux-gnu` and then `stet deploy docker`, which adds a Dockerfile and out/backup. Ship everything in out/, and give it these settings. `stet doc DEPLOY BACKUPS` has the rest.
- HOST=0.0.0.0 serves other machines, and PORT is 8080 by default. HOSTS lists the names that people call it by, separated by commas, such as notes.example.com or a router's nas.lan or nas.fritz.box. The server refuses any other, apart from an address or a local name such as localhost.
- STET_BEHIND_PROXY=https says that a proxy in front of it handles TLS. With no proxy, as on a local network, set it to `none`. Passwords and cookies then travel unencrypted.
- DATA is the folder that it saves in, which has to be on a disk that lasts. After the first start, set DATA_THERE=1, so that it won't start empty if that disk is missing. Back it up with `out/backup --from FOLDER --to NEW_FOLDER`, and never with cp.
- ADMIN_EMAIL and ADMIN_PASSWORD add a head cook. Use an address that's yours, since its mail can reset the password. If no head cook can sign in, a new address adds another.
- SMTP is the mail relay's HOST:PORT, and SMTP_LOGIN is user:password@HOST if it needs a login. MAIL_FROM is the sender's address, and SITE_URL is where a mail's links lead. Nobody can be invited without these.
