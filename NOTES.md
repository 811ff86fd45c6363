# Notes

## Open questions
The brief is silent on these. Each has the answer that the app gives today.

- **On which day does the standard option apply?** On its own last day, since a day later it couldn't be ready in time. That leaves the counselor one day to order it on time. Until they do, the resident can still choose anything that fits.
- **What happens to a choice that was made in time, but stops fitting before it's ordered?** It's kept and flagged, and is never swapped for the standard behind the resident's back. The resident can choose something that fits, or the counselor can order it late or fall back to the standard.
- **May a counselor make an option the standard when it no longer fits?** Only if it's no slower than the standard that it replaces. They can still leave a resident with a late standard by lengthening its lead time, by adding a category too late, or by undoing a choice. Each is flagged afterward, and none asks first.
- **Do weekends and holidays count?** Yes. Lead times are calendar days, so a counselor should allow for days off in them.
- **Is an option that's ready on moving day itself in time?** Yes.
- **Can an order be backdated?** No. It counts from the day that it's marked, so mark it on the day that it's placed. A standard that applies on a Saturday, and is marked on Monday, is therefore flagged as two days late.
- **What's fixed once an option is chosen or ordered?** Only its name and the figure of its price. A counselor can still rename its category, or edit its description and swatch, and an admin who changes the currency relabels every price. None of those is in the history, and only the category's name stops an old screen.
- **May a standard cost extra?** Yes, and a resident who chooses nothing then owes it. No email is sent when a standard, its price or its lead time changes.
- **Is the day to order a choice a deadline on the board?** No. "Next deadline" is the household's, so it says "None" once all is chosen, even if something has to be ordered tomorrow. The list of orders has those days.
- **Is there a limit on how often a household changes its mind?** No. Each choice adds to the history, even if it's the same again. So a script run by someone in a household could push the rest out of the 200 entries that are shown, and in time fill the server's memory.

## Rules that always hold

### Who may see and do what
- A **resident** sees only the apartments whose household they're in, and chooses only for those. A household can have several people, such as a couple and their daughter.
- A **counselor** sees every apartment. Only a counselor lists options, marks the standard, sets a moving date, changes a household, and marks or cancels an order. They can also record a choice for a resident.
- An **admin** is a counselor who also gives out roles. Only an admin changes the village's settings.
- Anyone else who has an account sees no apartment.

### Choices and orders
- Every category has exactly one standard option.
- An option can be chosen only while its lead time still fits before moving day.
- A new standard has to fit too, or be no slower than the one that it replaces.
- A resident can undo a choice only while the standard still fits. A counselor can until it's ordered.
- A choice changes only when someone chooses or undoes it, and says who made it and when. No edit of the options, order or cancellation clears or switches it.
- A new category, even a copy of another apartment's, has no choice or order.
- Nothing is ordered for a resident who hasn't chosen, until the day that the standard applies.
- Once an option is ordered, nobody can replace it, however old their screen is. A counselor has to cancel the order first.
- An order is dated the day that it's marked. No edit of the options places or cancels one.
- An apartment can be removed only when no order is on its way. Its choices, past orders, household and history go with it.
- A change of moving date never removes or alters a choice or an order. An order that will be ready after the new date is flagged as late.
- An option that's chosen or ordered can't be removed, renamed or given another price.
- A moving date is never set in the past.
- Choosing, undoing a choice, ordering, canceling, setting another standard and changing the date each add an entry to the apartment's history, which says what was done.
- An entry names whoever made the change, and when. An apartment's history is never rewritten.

## Other rules
- An option's last day is moving day less its lead time, and lasts until midnight in the village's time zone.
- An order closes a category's other options, even before their last days are over. The list of what's coming up and the emails warn of that wherever it could happen.
- An order is ready on the day it was marked as ordered plus its lead time. A counselor can still edit that lead time, as for a supplier's delay.
- Canceling an order keeps the resident's choice. Ordering again counts from that day.
- Choosing, ordering, removing and changing the date are refused if what they depend on has changed since the screen showed it. For a category, that's its name, what's selected, its stage, its order, how many days late it is, the standard, and each option's name, price, last day and whether it's in reach. For removing an apartment, it's the name, who is moving in, the moving day and every category, but not the household's accounts.
- A lead time is 0 to 730 days, and a moving date is less than five years away.
- The extra cost adds up what's chosen, and the standard wherever nothing is.
- A copy of another apartment's options doesn't follow later edits.
- On Mondays at about 9:00, a household is emailed if something is late, or a category with no choice has a deadline within 14 days. That stops after moving day. They're also emailed when the date changes.
- Someone who is disabled, or hasn't accepted their invitation, gets neither email.
- The history shows an apartment's latest 200 entries.
