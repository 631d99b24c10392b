# Notes

## Open questions
The brief is silent on these, so each is a decision that the owner may want to change.

- **Who may join?** Anyone who can reach the site and confirm an email address, and they can then read the whole book. For a closed camp, set `anyone_may_join` to false in share/joining.stet.
- **What if two comparisons disagree?** The second can't be confirmed beside the first, however small the difference. The head cook chooses which one stands. Nothing is averaged.
- **How full is a potful?** As full as the pot was when it was compared. The app leaves no extra room for boiling.
- **Is closest always best?** No. A measure that's up to 2% out may be chosen over a closer one that's more work. The difference is always shown.

## Rules that must always hold
Who may do what:
- A visitor sees nothing but the sign-in form.
- Every cook can read every recipe, vessel and comparison, and can add their own.
- Only a recipe's author or a head cook can change or delete it, and its author never changes.
- Only a head cook can confirm a comparison or set one aside.
- A comparison's figures never change once it's recorded, so what was confirmed is what's used.
- The cook who recorded a comparison, or a head cook, can delete it, but not while it's confirmed.
- The cook who added a vessel can change or delete it until a recipe or a comparison uses it. After that only a head cook can change it, and nobody can delete it.
- A trip is seen and changed only by the cook who planned it. That goes for head cooks too.
- Only a head cook can invite people, disable them, give roles or see email addresses.

Converting:
- Amounts are converted only through confirmed comparisons. If none lead to a packed vessel, the app says so and doesn't guess.
- The confirmed comparisons never contradict each other.
- A rewritten recipe uses only whole and half measures of the vessels that are packed.
- Scaling and converting are exact. An amount is rounded once, at the end.
- Any shortfall or excess is shown, however small.
- No ingredient is rounded away to nothing.
- There are enough potfuls to hold the recipe, and not one more.
- Planning a trip or viewing a recipe for it never alters the original.
