# Ladles, Bowls and Pots

A recipe book for the cooks on a Mongolian horse trek, written in the camp's own vessels.

Cooks add the vessels, write recipes in them, and record comparisons such as "5 ladles fill the blue bowl", which the head cook confirms. For a trip, a cook ticks what she's packing and enters the number of riders. Each recipe is then rewritten in whole and half measures of those vessels, with its potfuls and any shortfall or excess, ready to copy or print. In the trip's Days tab she serves dishes at meals, and can choose the pot for each. To load adds up what they all take of each food, in those pots. [NOTES.md](NOTES.md) has the rules.

## What counts as one food
The load goes by names alone. A food is an ingredient's name before its first comma, or the whole name if that's blank, whatever its case, its spaces or any invisible characters. So "Flour, for the noodles" and "flour" share a line. That rule has limits:
- Other wordings get lines of their own. "Milk" and "Warm milk" aren't added, and nor are "Onion" and "Onions", "Flour (sifted)" and "Flour", or "Öröm" and "Orom". Load both lines, or write "Milk, warm".
- Different foods share a line if they differ only after the comma, as "Flour, wheat" and "Flour, barley" do. The line lists the names that it adds up, but not how much there is of each. Write "Barley flour" to keep it apart.
- A name that lists several foods isn't split. "Salt and pepper" is one food, and "Carrot, cabbage" counts as Carrot. Only a plain comma ends a food's name, and not one such as "，".
- Nothing knows how much room a counted onion takes, or that chopping changes it. Amounts that can't be compared are separate parts of one line, and she loads them all.
- The order is that of the letters without their accents, which puts Cyrillic after Latin, and ө and ү after я.
- A "found on the way" mark goes by the name too, so a food that's renamed in its recipe has to be marked again.

## Starting it

    ADMIN_EMAIL=you@example.com ADMIN_PASSWORD=a-long-password stet run --watch

Open http://127.0.0.1:8081 and sign in with those, which makes you the head cook. An empty book offers to load a sample camp. The server also starts with no settings, but then there's no head cook to invite anyone.

A new cook gets in only by invitation. A head cook opens Cooks, and enters her name and email address under "Invite someone". She's mailed a link, which lasts a week, and chooses her password there. `stet run` prints that mail. Accounts from when anyone could join still work, so look through Cooks and disable any stranger's. Head cooks can demote or disable each other too.

An invitation belongs to whoever last sent it. If she's disabled or made a cook, it's deleted, unless it has been accepted. Invitations that were sent before the app recorded their senders stay as they are: they work until they expire, whatever becomes of the head cook who sent them. So if you remove a head cook, look through Cooks for those, and delete them or send them again yourself.

`stet test` runs the tests, and `stet prove` the proofs. The tests and `--watch` need Node 22.15 or later. After `stet build`, slow/largest.py fills a server to its limits and times it.

The book holds up to 300 vessels. One chain of confirmed comparisons through hundreds of them makes some screens heavy for a phone: a vessel's own screen, or the list of comparisons, can then be 14 MB or more. In such a book, a trip with 150 servings of 30 ingredients can take the server from 2 to 20 seconds for Days or To load, while other requests on that core wait. In the sample camp, 150 servings take about 10 ms.

## What's proved
These limits apply to every rule below:
- The proofs take Stet's store and sign-in on trust. That no call panics or runs too long is only tested.
- They stop at the server's reply, so they don't cover the page, or what's copied or printed.
- They cover the words for whole and half measures and for the number of potfuls. For any other figure they cover the exact fraction, but not its wording. They cover which vessel is meant, but not the name that's shown.
- They start from the trip as the server reads it. Saving its riders, its ticks and its meals is only tested. So is that its meals, their riders and their pots are read back right once a recipe or a vessel in it has been deleted.

Of accounts:
- A request to join is always refused.
- An account is added only by an invitation, or for the head cook in the settings. That rests on the list, in src/main.stet, of the library's ways to add one. That only a head cook can invite is only tested.
- An account that was never given a role isn't a head cook. That inviting someone, or changing her role, gives her the right one is only tested.
- An invitation is only ever recorded in the name of whoever is making the change. That its sender is still an enabled head cook isn't proved, but is checked as each change is saved. That every new invitation is recorded is only tested.

Of every change to the book or to a trip:
- Only a recipe's author or a head cook changes or deletes it, and its author never changes. A change to a trip changes no recipe.
- Only a head cook confirms a comparison or sets one aside. Its figures never change, and it isn't deleted while it's confirmed.
- The confirmed comparisons never contradict each other: there are always sizes that would make them all true at once. Comparisons are refused as contradictory only if there are no such sizes.
- A vessel is in use just when a recipe or a comparison names it. It's then changed only by a head cook, and is never deleted. Recipes and comparisons name only vessels that exist.
- Only its own cook changes a trip, which includes its meals, its pots and its marks. The server has just one way to look inside a trip, and that opens only the trips of the cook it's asked for.

These rules, in src/rules.stet, are also checked as each change is saved. Data that another release saved is checked at the start, for comparisons that agree and vessels that exist.

A *card* is a recipe that's rewritten for the cook's own trip, or in Days for one meal's riders and her choice of pot. A *usable* vessel, for an ingredient, is a packed one that's the recipe's own, or that a chain of confirmed comparisons leads to. The rest holds whatever size the vessels really are, so long as those comparisons are true.

A trip's packed vessels make the very same *kit* whatever order they were ticked in, and so the same cards in Days. Other cards and the load are worked out from that kit too, but that they come out the same is only tested.

Of every card's lines:
- Each ingredient has its line. It's converted just when it has a usable vessel. Otherwise it's scaled, and marked as not converted.
- What's converted is in whole and half measures of one or two usable vessels, and is never nothing. Under a quarter of the smallest, it's a *pinch*, which is marked as too little and given as a share of that vessel. Things that are counted, such as onions, are rounded the same way.
- It's rounded once. The measures are within 2% of the recipe's exact amount for these riders. Or else they're within a quarter of the smallest usable vessel, and no halves of one or two of them are closer.
- Whole and half measures show a shortfall or an excess just when they aren't exact, and it's the true one. It's marked as large just when it's over 10%.
- A cook who asks for one card is refused only if the recipe doesn't exist or she has no such trip.

Of every card's potfuls:
- A pot *can be used* if it's packed, something is measured into it, and it can be compared with all of that. Potfuls are counted just when some pot can be used.
- If they aren't, the card's reason is true. It says that no pot is packed just when none is. Otherwise it names just the ingredients in the pot whose measure neither is a packed pot nor leads to one. If there are none, it names the first in the pot, and the first that can't be compared with it. The sentence around those names is only tested.
- They hold the exact amounts of what's measured into the pot, and one fewer wouldn't. Things that are counted are given no room. The card names just those as left out, in the recipe's order.
- In Days they're in the pot that she chose, whenever it can be used. Otherwise they're in the pot that takes the fewest, and the smallest such pot.
- The card is marked as having little room to boil just when the exact amounts fill its pot to more than 90%.
- It warns about the brim just when the rounded amounts wouldn't fit, and says how far over they go. A pinch counts at its exact value.
- If there are several potfuls, the rules for lines and for the brim hold for each potful's exact share too.
- If the potfuls' whole and half measures of an ingredient add up to more than 2% above the whole meal's, the whole meal's line says exactly what they take, in the potful's vessels. No other line does. So a cook who packs by that line, and cooks by those measures, is at most 2% short.

Of choosing a pot, or going back to the suggested one:
- It's refused just when she has no such trip, the dish isn't in that meal, or she names a pot that can't be used.
- Otherwise that serving then has her choice. Every other serving keeps its dish, its riders and its pot. The kit, the recipes, the vessels, the comparisons and all other trips stay as they were, and a card in Days depends on nothing else.

Of the load, which counts every dish at each meal, and once a dish that's in no meal:
- Every ingredient is counted in a *part*, which is one of the amounts on its food's line. Working out which food a name means is only tested.
- A part is never less than the cards in Days call for, with the pots that she chose, whether she cooks each one whole or by the potful. A pinch or an unconverted amount counts at its exact value, so measuring out its "about" figure can take more.
- A part adds up only amounts that can be compared: things that are counted, or amounts that share a usable vessel, or amounts of one vessel that isn't converted. It's marked as not converted just when it has no usable vessel.
- What's counted is the least whole number that's enough, and what isn't converted the least number of halves.
- The rest is in whole and half measures of one or two usable vessels. It's at most 5% over, or else it's the least such measure that's enough. Under a quarter of the smallest vessel, and only then, it's the least 1/N of that one that's enough.
- Whole and half measures show any excess over what the cards call for, and it's the true one.
- A cook who asks for her load is refused only if she has no such trip.

## What's only tested
- Which close-enough measure is chosen, for a card or for the load, and how a tie is settled. A test compares it with a model that tries every way.
- That of two vessels of one size, the one that was added first wins. That relies on ids rising with time.
- How fractions and percentages are worded, and how a typed amount is read. Tests read drawn numbers back.
- The rest of a card, such as its title, the sentences around its figures, the number of riders that it states, the vessels' names, how full a pot is, which other pots are listed and in what order, and the text that's copied. So is that a choice of pot leaves the whole meal's measures as they were. A test draws camps, orders of ticks, recipes and choices, and compares whole cards with a model.
- Which names are one food, how its line is spelled and ordered, which names it lists, that no line or part is there twice or without need, and what's found on the way. A test draws camps and servings, and compares whole loads with a model.
- Serving a dish, taking it out, a meal's own riders, and what leaves with a dish. A test draws such steps, and compares the server with a plain list.
- That a choice of pot lasts through other changes, and is forgotten when its dish leaves the meal or its pot is deleted. A test draws choices, packing and serving, and compares Days with a plain list.
- Which recipes are on a menu or a page of the book, and what the shelf and the list of comparisons show.
- That people can do what they're allowed to. A test draws what three cooks do with comparisons, and compares the server with a plain list.
- That a late decision on a comparison doesn't undo a newer one, and that a comparison is replaced only by one that disagrees with it.
- That a visitor is refused by every route but those for signing in and choosing a password, that only head cooks manage accounts, and that no reply gives away a trip or an email address.
- That a head cook's unaccepted invitations end when she's disabled or made a cook, and no others do. A test draws invitations, roles and restarts, and compares Cooks and the links with a plain list.
- That a dish in a meal isn't unticked without a question, and that a Copy or Print that's held back says so. Tests find those controls by themselves. They can't see whether the browser prints.
- That a stranger is sent no mail, and that a cook who joined by herself still gets in.
- The limits of the book and of a trip, and that no two vessels have the same name. The mutations check those.
- That what's deleted stays out of the trips that had it, which relies on no id being used twice.
- The whole page, and what happens with a screen that's out of date, a lost reply or a restart.

## Finding your way
- src/state.stet has the saved data, src/rules.stet what every change has to satisfy, and src/access.stet who may do what.
- src/measure/ does the converting, in the order sizes, kit, scale, rounding, lines and rewriting, and then for the load rounding_up and loading. It knows nothing of the server.
- What's claimed of a card is spelled out in src/measure/truth.stet and promise.stet, and of the load in load_promise.stet. The lemmas are in ratios.stet and src/measure/proofs/.
- The other files in src/ export what the screens in site/src/ call, and share/ has what both sides use.

The page uses Stet's look, data table, pagination, sortable list, dialogs, tabs, toasts and tooltips, and its combobox for picking a dish. It leaves that out for vessels, since a kit is ticked from drawings that should all be in view, and a plain select does for picking one on a phone. Ingredients and accounts are lists and not data tables, since they're short, and a recipe's order is its author's. So is the load, which has one fixed order, is read and printed whole, and should look like the cards that it adds up. The list of meals in Days is links in order of time, with nothing to sort or filter, so it isn't a data table either. A pot is chosen with a plain select, since its options need none of the markup that the menus' Select is for.

## Putting it online
Stet's pages are experimental, and `stet doc KNOWN.pages` lists their known bugs.

For a hosting service, run `stet release --verify --target x86_64-linux-gnu` and then `stet deploy docker`, which adds a Dockerfile and out/backup. Ship everything in out/, and give it these settings. `stet doc DEPLOY BACKUPS` has the rest.
- HOST=0.0.0.0 serves other machines, and PORT is 8080 by default. HOSTS lists the names that people call it by, separated by commas, such as notes.example.com or a router's nas.lan or nas.fritz.box. The server refuses any other, apart from an address or a local name such as localhost.
- STET_BEHIND_PROXY=https says that a proxy in front of it handles TLS. With no proxy, as on a local network, set it to `none`. Passwords and cookies then travel unencrypted.
- DATA is the folder that it saves in, which has to be on a disk that lasts. After the first start, set DATA_THERE=1, so that it won't start empty if that disk is missing. Back it up with `out/backup --from FOLDER --to NEW_FOLDER`, and never with cp.
- ADMIN_EMAIL and ADMIN_PASSWORD add a head cook. Use an address that's yours, since its mail can reset the password. If no head cook can sign in, a new address adds another.
- SMTP is the mail relay's HOST:PORT, and SMTP_LOGIN is user:password@HOST if it needs a login. MAIL_FROM is the sender's address, and SITE_URL is where a mail's links lead. Nobody can be invited without these.
