# Notes

## Open questions
None.

## Rules that must always hold
Who may do what:
- Nobody gets a new account unless a head cook invited them, apart from the head cook that the server is started with.
- An invitation works only while its sender is an enabled head cook. One that was sent before senders were recorded is exempt.
- A visitor sees nothing but the forms for signing in and choosing a password.
- Every cook can read every recipe, vessel and comparison, and can add their own.
- Only a recipe's author or a head cook can change or delete it, and its author never changes.
- Only a head cook can confirm a comparison or set one aside.
- A comparison's figures never change once it's recorded, so what was confirmed is what's used.
- The cook who recorded a comparison, or a head cook, can delete it, but not while it's confirmed.
- The cook who added a vessel can change or delete it until a recipe or a comparison uses it. After that only a head cook can change it, and nobody can delete it.
- A trip, with its meals and its load, is seen and changed only by the cook who planned it. That goes for head cooks too.
- Only a head cook can invite people, disable them, give roles or see email addresses.

Converting:
- Amounts are converted only through confirmed comparisons. If none lead to a packed vessel, the app says so and doesn't guess.
- The confirmed comparisons never contradict each other.
- A rewritten recipe uses only whole and half measures of the vessels that are packed. An amount that can't be given that way is marked as such.
- Scaling and converting are exact. An amount is rounded once, at the end.
- If a measure is out by more than 2%, then no whole and half measures of one or two packed vessels are closer.
- Any shortfall or excess in whole and half measures is shown, however small.
- If an ingredient's whole and half measures for the potfuls come to over 2% more than its measure for the whole meal, the whole meal's line says just how much they take.
- No ingredient is rounded away to nothing.
- There are enough potfuls to hold what's measured into the pot, and not one more. That goes for a pot that the cook chose too.
- The reason that a card gives for unknown potfuls is true.
- Choosing a pot for one serving changes no other serving's card, and no recipe.
- The same packed vessels give the same cards and the same load, however they were ticked.
- Planning a trip or its meals, or viewing a recipe for it, never alters the original.

Loading:
- A cook who loads what the list says, and cooks every serving by its card, whole or by the potful, never runs out of anything that has an amount.
- The load never adds or converts between vessels except through confirmed comparisons.

## Other rules
- The page tells a newcomer to ask the head cook for an invitation. A request to join is refused, and sends no mail.
- An invitation belongs to whoever last sent it. When a head cook is disabled or made a cook, her unaccepted ones are deleted, and restoring her brings none back. Those who have accepted keep their accounts.
- Two comparisons that disagree can't both be confirmed, however small the difference. The head cook chooses which one stands, and nothing is averaged.
- One comparison replaces just one other, and only if they still disagree, and neither has been decided on since the head cook saw it.
- An amount is a number above 0 and up to 999, in 120ths. That covers halves, thirds, quarters, fifths, sixths, eighths and tenths. One such as 0.33 or 1/7 is refused, and not rounded.
- A handier measure may be chosen over a closer one, if it's at most 2% out.
- An ingredient is measured with one or two vessels. The larger is written first, and any difference is given in the smaller.
- The measure is first chosen from the obvious ways. Those are the nearest half of one vessel, or as many whole measures or as many halves of one as fit, made up to the nearest half of a smaller one. If that choice is within 2% it stands, even where a fussier way would be exact.
- If it's out by more than 2% and any way is closer, the measure is chosen again from all the ways, however little of the larger vessel they take. If none is closer, it stands.
- Each choice is among the ways that are within 2%, or else the closest. The order of preference is: not tedious, exact, one vessel, the recipe's own vessel as the only or the larger one, fewest scoops, closest. A way is tedious if it takes over a dozen scoops, and over twice as many as another of those ways.
- In a tie, a way that's over beats one that's short. After that it goes to the smaller first vessel, then to more of it, and then to the smaller second vessel.
- Where two vessels of one size do equally well, for a measure, a pinch or as pots, the one that was added to the book first wins, or is listed first.
- An amount that's midway between two halves is rounded up. A difference of over 10% is highlighted.
- An amount under a quarter of the smallest usable vessel is given as a fraction of that vessel, to be judged by eye. So is under a quarter of a thing that's counted. The fraction is exact if it's 1/N or its bottom is at most 16. Otherwise it's "about 1/N", where N is how many times the amount goes into the vessel, to the nearest whole number, with a tie going up. Such a pinch shows no difference.
- An amount that can't be converted is scaled, and left in the recipe's own vessel.
- Things that are counted, such as onions, are scaled and rounded to halves. They don't count toward the potfuls, and nor does anything that's to taste or isn't in the pot.
- Where a card says how full the pot is, it names every ingredient that's counted, in the recipe's order and separated by commas: "Each is 99% full, not counting Onions." It doesn't name what's to taste, or what's measured and isn't in the pot.
- A potful is as full as the pot was when it was compared, with no extra room for boiling. If the exact amounts fill the card's pot to more than 90%, the card adds "That leaves little room to boil.", before any other pots. So 90.2% gets that, though it's shown as 90%.
- Potfuls are counted from the exact amounts. If the rounded ones would overflow, the card warns of it, and says by what percentage.
- The suggested pot takes the fewest potfuls, and is the smallest such pot.
- If no one packed pot can be compared with all that goes in, the potfuls are unknown. The card says that no pot is packed, or else names just the ingredients in the pot whose measure neither is a packed pot nor leads to one. If there are none, it names the first that's measured into the pot, and the first that can't be compared with it.
- Amounts for each potful are rounded from the exact share, so they may not add up to the whole meal's. If they come to more than 2% above it, the whole meal's line adds "by the potful it takes … in all", after any shortfall or excess. That's the potful's own measure, with each number multiplied by the number of potfuls, and it isn't converted or rounded again.
- That remark is also made of what's counted or isn't in the pot. It's never made on a potful's line, or if either amount is to taste, too little to measure or not converted.
- A recipe's steps are copied as they're written, so amounts in them aren't converted.
- A head cook may confirm her own comparison, and may confirm one again after setting it aside. Open trips follow at once.
- Until a change to a trip is saved, the buttons that would copy or print the old cards, days or load look unavailable, and do nothing. A press is answered with "Not copied." or "Not printed.", and "The trip is still being saved, so try again in a moment."
- Anyone can start a recipe of their own from someone else's.
- No two vessels have the same name, whatever its case, its spaces or any invisible characters.
- A vessel or a recipe that's deleted drops out of the trips that had it.
- The book holds up to 300 vessels, 500 comparisons and 500 recipes of 30 ingredients. A cook has up to 100 trips, each with up to 200 riders, 20 vessels and 30 recipes on its menu.
- A head cook can load the sample camp only while the book has no vessels and no recipes.

Meals:
- A meal is Breakfast, Lunch or Dinner on a day from 1 to 30. A dish is in a meal once at most, and serving it there again changes nothing. A trip has up to 150 such servings.
- A meal follows the trip's riders unless it has its own number, from 1 to 200. That stays even if it's the same as the trip's, until it's cleared or the meal's last dish goes. A meal with no dish can't be given one.
- Serving a dish puts it on the menu, within the menu's limit. Taking it out of a meal leaves it on the menu. A dish that leaves the menu or the book leaves every meal, and ticking it again brings none back.
- Unticking a dish that's in a meal first asks, and says how many meals it will leave. Unless she chooses "Take it off", nothing changes. A dish that's in no meal goes at once. If another device has served it and her screen hasn't shown that yet, it stays on the menu, and she's told why.
- Days shows the meals in order, and a meal's dishes in the order that they were served, each with its card for that meal's riders.
- Above those cards is a row for each meal, with its dishes' titles and any riders of its own. A row jumps to its meal. That list is printed, but not copied.

Choosing a pot:
- In Days, a cook can choose any pot that a serving's card lists, even the suggested one. Any other is refused, and so is a dish that isn't in that meal. Cards elsewhere keep the suggested pot.
- The potfuls, each potful's amounts and every remark and warning about them are then for her pot. The other pots follow it, with the fewest potfuls first and then the smallest. The whole meal's measures don't change.
- Her choice lasts until she goes back to the suggested pot, the dish leaves that meal or the pot is deleted from the book. Serving the dish there again while it's still in the meal keeps it.
- Her pot can't be used while the card wouldn't list it: it's unpacked, it's no longer a pot, it can't be compared with all that goes in, or nothing goes in. The card is then as if she hadn't chosen, until it can be used again.
- A card offers a choice if it lists several pots, or if she has made one. That it's her choice, or that her pot can't be used, is said on the screen, and isn't copied or printed.

The load:
- It totals every serving. A dish that's on the menu but in no meal counts once, for the trip's riders.
- There's one line for each food, alphabetically, whatever its case or accents. A food is an ingredient's name before its first comma, or the whole name if that's blank, matched as vessels' names are. It's spelled as it first comes on the menu.
- A line lists the ingredient names that it adds up if there are several, matched in that same way. So "Salt" and "salt" are one name.
- A serving needs the whole meal's measure or all its potfuls' measures, whichever is more, even within 2%. Those are the potfuls on its card in Days, so choosing a pot can change the load. A pinch or an unconverted amount counts at its exact value, and not at its "about" figure. What isn't in the pot counts too.
- Needs are added exactly. A line's parts are, in this order: what's counted, each group of vessels that comparisons join to a packed one, each vessel that isn't converted, and "to taste". Two vessels that aren't converted stay apart, even if they've been compared with each other.
- Each part is rounded once, upward. What's counted goes up to a whole number, and what isn't converted to a half of its own vessel, however little there is. That's marked.
- The rest is in whole and half measures of one or two packed vessels. The choice is among the ways that are enough and at most 5% over, or else the least over. The order of preference is: one vessel in at most twelve scoops, fewest scoops, one vessel, least over. A half measure is a scoop.
- Any other tie goes to the larger vessel, then to more of it, and then to the larger second vessel. Of two vessels of one size it's the one that was added to the book first.
- Any excess above the need is shown as on a card.
- Under a quarter of the smallest usable vessel, it's 1/N of that vessel, by eye, with the largest N that's enough, and no excess shown. As on a card, 1/4 and 1/8 are written ¼ and ⅛.
- A food that's marked "found on the way" keeps its amount, and is listed under that heading at the end. Only a food that's in the load can be marked. The mark is for that trip, and lasts until it's taken off, even if the food leaves the menu and comes back.
