# Ladles, Bowls and Pots

This is a recipe book for the cooks on a Mongolian horse trek, who measure with the camp's own ladles, bowls and pots.

Cooks write recipes in those vessels, and record comparisons such as "5 ladles fill the blue bowl", which the head cook confirms. Before a trip, a cook ticks the vessels that she's packing and enters the number of riders. The app rewrites each recipe as a *card*, in whole and half measures of those vessels, and says how many potfuls it takes. It also adds up the *load*, which is how much of each food she has to bring.

## Your first card and load
With Stet and Node 22.15 or later installed, start the server from this folder:

    ADMIN_EMAIL=you@example.com ADMIN_PASSWORD=a-long-password stet run --watch

1. Open http://127.0.0.1:8081, and sign in with that address and password. You're now the head cook.
2. Press "Load a sample camp", which a head cook is offered while the book has no vessels or recipes.
3. Open "My trips". Enter Orkhon Valley under "Where to" and 10 under "Riders", and press "Start packing".
4. Tick the Birch ladle, the Blue bowl and the Small pot.
5. Press "Copy" on Bantan's card, and paste it anywhere:

       Bantan, for 10 riders
       2 potfuls in Small pot. Each is 65% full.

       For the whole meal:
       - Water: 6½ × Blue bowl — over by 1/14 × Blue bowl (1%)
       - Mutton, chopped small: 7½ × Birch ladle — by the potful it takes 8 × Birch ladle in all
       - Flour: 5½ × Birch ladle — over by 1/7 × Birch ladle (3%)
       - Salt: ½ × Birch ladle — over by 3/16 × Birch ladle (60%)

       1. Simmer the mutton in the salted water.
       2. Rub the flour with wet hands until it makes crumbs.
       3. Stir them in slowly, and cook until it's thick.

6. Tick "On the menu" on that card, open "To load", and press "Copy the load":

       To load:
       - Flour: 5½ × Birch ladle
       - Mutton: 8 × Birch ladle
       - Salt: ½ × Birch ladle
       - Water: 6½ × Blue bowl

The card says how far each rounded measure is from the recipe, so you can see that half a ladle is far too much salt. The load has 8 ladles of mutton, because that's what the two potfuls take when each is measured by itself.

For a longer trip, open "Days" and serve dishes at each day's meals. There you can give a meal its own number of riders, and choose the pot for each dish.

## Adding cooks
A new cook gets in only by invitation. Open "Cooks", and enter her name and email address under "Invite someone". She's mailed a link, which lasts a week, and chooses her password there. On your own machine, `stet run` prints that mail. Head cooks can also demote or disable each other, which ends the invitations that the removed one had sent and nobody has accepted.

## What's proved, and what's only tested
These things are proved of the server's answers, for every recipe and trip, so long as the confirmed comparisons are true of the real vessels:
- Every ingredient has its line on the card. A measure is converted only through confirmed comparisons, and is marked if none leads to a packed vessel.
- A converted amount is in whole and half measures of packed vessels, unless it's marked as too little to measure. Those measures are within 2% of the exact amount, or else as close as one or two of the vessels that it converts to can get. The card gives their true shortfall or excess.
- The potfuls hold the exact amounts that are measured into the pot, and one fewer wouldn't. The card warns if the rounded amounts would overflow. If it can't count the potfuls, its reason is true.
- The load is never less than the cards in Days call for, whether you cook each dish whole or by the potful. An amount that's too little to measure, or isn't converted, counts at its exact value.

These are proved of every change:
- Only a recipe's author or a head cook can change or delete it. Only its own cook can change a trip, and that never alters a recipe.
- Only a head cook can confirm a comparison, and the confirmed ones never contradict each other.
- A vessel that a recipe or a comparison uses is never deleted.

The proofs take Stet's storage and sign-in on trust, and they leave these things to the tests:
- Tests check the screens, the copied text, the vessels' names, and how fractions and percentages are worded. They can't see whether your browser prints.
- Tests check that a trip's riders, ticks and meals are saved, and are read back right after something in them has been deleted.
- Tests check which of several close-enough measures is chosen, and that the order of your ticks never changes an answer.
- Tests check which names count as one food, and what's found on the way.
- Tests check that only head cooks manage accounts, and that no reply gives away a trip or an email address. That an invitation's sender is still a head cook is checked on every save.
- Tests check that people can do what they're allowed to, and that the server doesn't crash.

## Limits
When you cook:
- Things that are counted, such as onions, are given no room in the pot. A stew with 40 potatoes may not fit, and the card says only that it's "not counting" them.
- A recipe's steps are copied as they're written, so "Add 2 jugs of water" is neither scaled nor converted. Leave out the steps' numbers, or they'll be numbered twice.
- If you measure out a card's "about" figure at meal after meal, you can use more than the load gives.

The load goes by names alone. A food is an ingredient's name before its first comma, or the whole name if that's blank, whatever its case, its spaces or any invisible characters. So "Flour, for the noodles" and "flour" share a line, but take care with these:
- Other wordings get lines of their own, as "Milk" and "Warm milk" do, or "Onion" and "Onions", or "Öröm" and "Orom". Load both lines, or write "Milk, warm".
- "Flour, wheat" and "Flour, barley" share a line, which doesn't say how much there is of each. Write "Barley flour" to keep it apart.
- A name that lists several foods isn't split. "Salt and pepper" is one food, and "Carrot, cabbage" is loaded as Carrot, perhaps with no mention of the cabbage.
- Any plain comma ends the name, so "Milk 3,2%" is loaded as "Milk 3". One such as "，" doesn't.
- Amounts that can't be compared, such as whole onions and ladles of onion, are separate parts of one line. Load them all.
- The order is that of the letters without their accents, which puts Cyrillic after Latin, and ө and ү after я.
- A "found on the way" mark goes by the name too. Water that's renamed "Spring water" has to be marked again, and a mark on wild onions also covers a later dish's ordinary ones.

When you share the book:
- Deleting a recipe takes it out of other cooks' meals, and they aren't told. A meal that had only that dish goes too.
- Any cook can take another's name. Two dishes with one title and one author look the same when you serve one.
- If several confirmed comparisons are in the way of a new one, Resolve may offer only replacements that are refused. Set the others aside first.
- Accounts from when anyone could join still work. So do invitations from before the app recorded their senders, until they expire, even if the sender is removed. Look through "Cooks" for both.

The book holds up to 300 vessels, 500 comparisons and 500 recipes of 30 ingredients. A cook has up to 100 trips, each with up to 200 riders, 20 vessels, 30 recipes on its menu and 150 servings.
- In the sample camp, 150 servings take the server 10 to 20 ms. With one chain of comparisons through hundreds of vessels, Days or the load can take from 2 to 25 seconds, while other requests on that core wait. A vessel's screen or the list of comparisons can then be 14 MB or more.
- If new days or a new load take over about 6 seconds to arrive, Copy and Print come back for the old ones. Don't use them while the screen says that it couldn't be brought up to date.

## Putting it online
Stet's web pages are still experimental, so try the app on the cooks' own phones first.

Run `stet release --verify --target x86_64-linux-gnu`, and copy everything in out/ to the server. Start out/main there, with these settings in its environment:
- HOST=0.0.0.0 serves other machines, and PORT is 8080 by default. HOSTS lists the names that people call it by, separated by commas, such as cooks.example.com or nas.lan. The server refuses any other, apart from an address or a local name such as localhost.
- STET_BEHIND_PROXY=https says that a proxy in front of it handles TLS. With no proxy, as on a local network, set it to `none`. Passwords and cookies then travel unencrypted.
- DATA is the folder that it saves in, which has to be on a disk that lasts. After the first start, set DATA_THERE=1, so that it won't start empty if that disk is missing.
- ADMIN_EMAIL and ADMIN_PASSWORD add a head cook. Without them a new server starts, but nobody can sign in. Use an address that's yours, since its mail can reset the password. If no head cook can sign in, a new address adds another.
- SMTP is the mail relay's HOST:PORT, and SMTP_LOGIN is user:password@HOST if it needs a login. MAIL_FROM is the sender's address, and SITE_URL is where a mail's links lead. Nobody can be invited without these.

For a hosting service, `stet deploy docker` then adds a Dockerfile and out/backup, if your copy of Stet has the tools for that.

Back up before each new release, since an older one may refuse the data that a newer one has saved. Run `out/backup --from FOLDER --to NEW_FOLDER`, and never use cp on a running server's folder. If you have no out/backup, stop the server and copy the whole of DATA. To restore that copy, stop the server and put it in DATA's place.

## For programmers
[AGENTS.md](AGENTS.md) says where things are and how to check them, and [NOTES.md](NOTES.md) has the rules.

The page uses Stet's look, data table, pagination, sortable list, dialogs, tabs, toasts and tooltips, and its combobox for picking a dish. Vessels are ticked from drawings that should all be in view, so they don't use the combobox. A plain select picks one vessel or a pot, since that suits a phone and its options need no markup. Ingredients, accounts, meals and the load are lists and not data tables, since each is short or has one fixed order.
