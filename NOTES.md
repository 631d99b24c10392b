# Notes

## Rules that must always hold
Who may do what:
- Nobody gets a new account unless a head cook invited them, apart from the head cook that the server is started with. An invitation works only while whoever last sent it is an enabled head cook, and restoring her brings none back. One from before senders were recorded is exempt.
- A visitor sees nothing but the forms for signing in and choosing a password.
- Only a head cook can invite people, disable them, give roles or see email addresses.
- Every cook can read every recipe, vessel and comparison, and can add their own.
- Only a recipe's author or a head cook can change or delete it, and its author never changes.
- Only a head cook can confirm a comparison or set one aside, and its figures never change. She or the cook who recorded it can delete it, but not while it's confirmed.
- The cook who added a vessel can change or delete it until a recipe or a comparison uses it. After that only a head cook can change it, and nobody can delete it.
- A trip, with its meals and its load, is seen and changed only by the cook who planned it. That goes for head cooks too.
- Planning a trip, or viewing a recipe for it, never alters the original. Choosing a pot for one serving changes no other card.

Cards and the load:
- Amounts are converted or added only through confirmed comparisons. If none lead to a packed vessel, the app says so and doesn't guess.
- The confirmed comparisons never contradict each other, however slightly.
- Scaling, converting and adding are exact. An amount is rounded once, at the end, and never to nothing.
- A card uses only whole and half measures of the vessels that are packed, and shows any shortfall or excess, however small. An amount that can't be given that way is marked as such.
- If a card's measure is out by more than 2%, then no whole and half measures of one or two packed vessels are closer.
- There are enough potfuls to hold the exact amounts that are measured into the pot, and not one more. That goes for a pot that the cook chose too.
- If no one packed pot can be compared with all that goes in, the potfuls are unknown, and the card's reason is true. It says that no pot is packed, or else names just the ingredients in the pot whose measure neither is a packed pot nor leads to one. If there are none, it names the first in the pot, and the first that can't be compared with it.
- If an ingredient's whole and half measures for the potfuls come to over 2% more than its whole and half measures for the whole meal, the whole meal's line ends with "by the potful it takes … in all", even for what's counted or isn't in the pot. That's the potful's own measure with each number multiplied, and it isn't converted or rounded again. No other line has that remark.
- The same packed vessels give the same cards and the same load, however they were ticked. Where two of one size do equally well, for any measure or as pots, the one that was added to the book first wins.
- A cook who loads what the list says, and cooks every serving by its card, whole or by the potful, never runs out of anything that has an amount.

## Other rules
The book:
- The page tells a newcomer to ask the head cook for an invitation. A request to join is refused, and sends no mail.
- When two comparisons disagree, the head cook chooses which one stands, and nothing is averaged. One replaces just one other, and only if they still disagree, and neither has been decided on since she saw it.
- A head cook may confirm her own comparison, or one that she has set aside. Open trips follow at once.
- An amount is a number above 0 and up to 999, in 120ths. One such as 0.33 or 1/7 is refused, and not rounded.
- No two vessels have the same name, whatever its case, its spaces or any invisible characters.
- Anyone can start a recipe of their own from someone else's.
- A vessel that's deleted drops out of the trips that had it.

A card's measures:
- An ingredient is measured with one or two vessels. The larger is written first, and any difference is given in the smaller. A difference of over 10% is highlighted.
- The measure is first chosen from the obvious ways. Those are the nearest half of one vessel, or as many whole measures or as many halves of one as fit, made up to the nearest half of a smaller one. Midway between two halves goes up. Only if that choice is over 2% out, and some way is closer, is the measure chosen again from all the ways.
- Each choice is among the ways that are within 2%, or else the closest. The order of preference is: not tedious, exact, one vessel, the recipe's own vessel as the only or the larger one, fewest scoops, closest, over rather than short, the smaller first vessel, more of it, the smaller second vessel. A half measure is a scoop. A way is tedious if it takes over a dozen scoops, and over twice as many as another of those ways.
- An amount under a quarter of the smallest usable vessel, or of a thing that's counted, is a pinch. It's given as a fraction of that, to be judged by eye, with no difference shown. The fraction is exact if it's 1/N or its bottom is at most 16. Otherwise it's "about 1/N" for the nearest N, with a tie going to the larger N.
- An amount that can't be converted is scaled, and left in the recipe's own vessel. Things that are counted, such as onions, are scaled and rounded to halves.

Potfuls:
- Only what's measured into the pot takes room. Where a card says how full the pot is, it names just the ingredients that are counted, in the recipe's order: "Each is 99% full, not counting Onions."
- A potful is as full as the pot was when it was compared. If the exact amounts fill it to more than 90%, even to 90.2%, the card adds "That leaves little room to boil." If the rounded ones would overflow, it says by what percentage.
- Amounts for each potful are rounded from the exact share, so they may not add up to the whole meal's.
- The suggested pot takes the fewest potfuls, and is the smallest such pot. The other pots follow the card's own in that same order.
- In Days, and only there, a cook can choose any pot that a serving's card lists, even the suggested one. Any other is refused, and so is a dish that isn't in that meal. The potfuls, each potful's amounts and every remark about them are then for her pot.
- Her choice lasts until she goes back to the suggested pot, the dish leaves that meal or the pot is deleted. While the card wouldn't list her pot, the card is as if she hadn't chosen.
- A card offers a choice if it lists several pots, or if she has made one. That it's her choice, or that her pot can't be used, is said on the screen, and isn't copied or printed.

Meals:
- A meal is Breakfast, Lunch or Dinner on a day from 1 to 30. A dish is in a meal once at most, and serving it there again changes nothing.
- A meal follows the trip's riders unless it has its own number, from 1 to 200. That stays even if it's the same as the trip's, until it's cleared or the meal's last dish goes. A meal with no dish can't be given one.
- Serving a dish puts it on the menu, within the menu's limit, and taking it out of a meal leaves it there. A dish that leaves the menu leaves every meal, and ticking it again brings none back.
- Unticking a dish that's in a meal first asks, and says how many meals it will leave. If another device has served it and her screen hasn't shown that yet, it stays on the menu, and she's told why.
- Days shows the meals in order, and a meal's dishes in the order that they were served. Above their cards is a row for each meal, with its dishes and any riders of its own, which jumps to it. That list is printed, but not copied.
- Until a change to a trip is saved, Print and the buttons that copy a whole tab look unavailable. One card's own Copy waits only for the trip's riders and vessels. A press is answered with "Not copied." or "Not printed.", and "The trip is still being saved, so try again in a moment."

The load:
- It totals every serving. A dish that's on the menu but in no meal counts once, for the trip's riders.
- Each food has one line, in alphabetical order, and is spelled as it first comes on the menu. Its line lists the names that it adds up if there are several, and "Salt" and "salt" are one name.
- A serving needs the whole meal's measure or all its potfuls' measures, whichever is more, even within 2%. Those are the potfuls on its card in Days, so choosing a pot can change the load.
- A line's parts are, in this order: what's counted, each group of vessels that comparisons join to a packed one, each vessel that isn't converted, and "to taste". Two vessels that aren't converted stay apart, even if they've been compared with each other.
- Each part is rounded upward, and any excess is shown as on a card. What's counted goes up to a whole number. What isn't converted is marked, and goes up to a half of its own vessel, however little there is.
- The rest is in whole and half measures of one or two packed vessels. The choice is among the ways that are enough and at most 5% over, or else the least over. The order of preference is: one vessel in at most twelve scoops, fewest scoops, one vessel, least over, the larger first vessel, more of it, the larger second vessel.
- Under a quarter of the smallest usable vessel, it's 1/N of that vessel, by eye, with the largest N that's enough, and no excess shown. As on a card, 1/4 and 1/8 are written ¼ and ⅛.
- A food that's marked "found on the way" keeps its amount, and is listed under that heading at the end. Only a food that's in the load can be marked. The mark is for that trip, and lasts until it's taken off, even if the food leaves the menu and comes back.
