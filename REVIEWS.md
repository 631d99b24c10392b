# Reviews

## 2027-01-09, of e835a8d
Two small bugs. I found no lost data, no panic, and no way to see or change what's another's.

I ran the built server, by its routes and in Chromium, on a desktop, on a phone and in print. I tried:
- choosing a pot, unpacking it, choosing while offline, and jumping to a meal twice and going back
- every kit of two or more compared sample vessels, ticked in two orders, for 1 to 24 riders
- odd amounts and names, dishes that share a title, drafts, and two cooks editing one recipe
- a visitor, a head cook in another's trip, repeated invitations, and two head cooks demoting each other at once
- 150 servings and choices sent together, a kill and a restart, a repeated call, and a journal cut short
- slow and failing replies, and the slowest trip in slow/largest.py

### Bugs
**1. The load and the cards depend on the order in which vessels were ticked.**
- Input: in the sample camp, plan a trip for 8 riders, with Guriltai shöl at dinner on days 1 to 10. Tick the Blue bowl and then the Copper jug. Then untick the Blue bowl, and tick it again.
- Right answer: the same load both times, since the kit is the same. NOTES.md says of the load, "The order of the ticks doesn't matter."
- What it did: "Borts: 4 × Copper jug" became "Borts: 5 × Copper jug". Each card's Borts went from "1 × Blue bowl — short by 1/7 × Blue bowl (13%)" to "½ × Copper jug — over by 1/18 × Copper jug (13%)". So a cook who loaded before she ticked again, and prints the days afterward, runs out. Reversing the ticks changed 25 lines in the 2,880 loads that I compared.

**2. A card can give a false reason why its potfuls are unknown.**
- Input: in the sample camp, add a pot called Kettle, and compare it with nothing. Write a recipe with ½ × Kettle of Water and 2 × Tin mug of Milk. Tick the Kettle, the Small pot and the Tin mug, in that order.
- Right answer: the potfuls are unknown, with a reason that's true. Confirmed comparisons do lead from the Tin mug to the Small pot, which is packed. What's missing is one for the Kettle.
- What it did: "Potfuls unknown. No confirmed comparison leads from the measure of Milk to a packed pot." With the Small pot ticked first it says that of Water, whose measure is itself a packed pot.

### For the owner to decide
Each of these keeps to README.md and NOTES.md, but could hurt a cook. I saw them all.
- **What follows a comma can vanish from the load.** "Carrot, cabbage" is listed as "Carrot: 2 × Blue bowl", and "Flour, barley" as "Flour". If a line has only one name, nothing on the list mentions the cabbage or the barley. With "Flour, for the noodles" on the menu too, both names are listed, under one amount.
- **"Found on the way" covers dishes that are added later.** Mark Onions for a dish with "Onions, wild", and then serve Guriltai shöl. Its ordinary onions aren't under To load, even after the first dish has left the menu.
- **The old load can be copied after a change is saved.** If the new one takes over about 6 seconds, Print and Copy come back, and so they do in Days. The screen says "This page couldn't be brought up to date", but the copy has no such mark, and a load doesn't state its riders. In the slowest trip, going from 98 riders to 200 left the load for 98 there to copy for 20 seconds. In the sample camp, holding up the reply for Days did the same.
- **Pinches that are measured as written can exceed the load.** Take a dish for 5 with 1 × Horn spoon of Salt, served 30 times to 9 riders, with only the Birch ladle and the Small pot. Each card says "about 1/4 × Birch ladle", which comes to 7½. The load says 7, and "over by ¼".
- **Deleting a recipe takes it out of other cooks' planned meals,** and they aren't told. A meal that had only that dish goes too, with its own riders.
- **Counted things take no room.** A stew with 40 potatoes is "1 potful in Small pot. It's 86% full", and "not counting" is the only warning.
- **Amounts in steps are copied as written.** "Add 2 jugs of water" is on the card whatever the riders or the kit, and only the recipe's form warns of that.
- **Two dishes with one title and one author look the same** in the list for serving a dish, as "Soup, by ann". "Write my own version" starts with the same title.

## 2027-01-09, of 90c9b8b
I found no new bug. The code hasn't changed since the review above, so its two bugs still stand.

I looked where that review didn't, in the built server, by its routes and in Chromium. I tried:
- a recipe's drafts: in two tabs, through a restart, after the original is changed or deleted, and on a device that two cooks share
- moving and removing rows that have mistakes in them, and choosing a vessel that's then deleted
- recording, confirming and replacing comparisons, with duplicates and loops among them, and double clicks on rows that move
- invitations to addresses that are taken or disabled, old links and sessions after a change of password, and recovering by ADMIN_EMAIL
- Cyrillic, Mongolian script and markup in names, bad addresses, printing in dark mode, and copying over plain HTTP
- opening data that was saved by the program as it stood before each of its six tickets
- a book of 300 vessels and 500 of the longest recipes, where Days took 4 seconds to open with 150 servings
- the words of 22,686 lines of cards, in 25 random camps, against my own exact fractions

I couldn't try backups or the Dockerfile, since `stet deploy docker` needs a tool that this copy of Stet lacks.

### For the owner to decide
Each of these keeps to README.md and NOTES.md, but could hurt a cook. I saw them all.
- **One tap can wipe out many meals.** Serve Bantan at ten breakfasts, each with its own riders and pot, and untick "On the menu" in Whole book. All ten meals go, with no question, notice or undo, and ticking it again brings none back. The box is beside the card's Copy button.
- **A head cook's invitations outlast her.** She invites a second address of hers as a head cook, and is then disabled. The link still works, and the new account enabled her old one and disabled the first head cook. Cooks does list the invitation, but not who sent it.
- **Resolve can offer only choices that are refused.** In the sample camp, record and confirm 17½ × Blue bowl = 1 × Iron pot, which agrees. Then resolve 18 × Blue bowl = 1 × Iron pot. The dialog lists two comparisons, and each Replace says "That would disagree with other confirmed comparisons. Set those aside first." Nothing names the 17½ one, which is what's in the way. A comparison that's confirmed twice does the same.
- **A press of Copy can be dropped with no message.** With 8 riders, copy the load. Then type 20 under Riders, and go straight to "Copy the load", on a connection with a delay of 0.3 seconds. The press itself sends the number, which disables the button. The screen then has 5 mugs of Flour, and the clipboard still has 2. The only sign is that "Copied." doesn't appear.
- **Any cook can take another's name.** Ann renamed herself "Head cook", and her recipes then gave that as their author. She gains no rights, but other cooks have only the name to go by.
- **A comma inside brackets or a number cuts a food's name.** "Flour (white, sifted)" is loaded as "Flour (white", and "Milk 3,2%" and "Milk 3,5%" share a line called "Milk 3".
- **Steps that a cook has numbered are numbered again,** so they're copied as "1. 1. Boil". The form doesn't say to leave the numbers out.
