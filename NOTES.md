# Notes

## Open questions
The owner hasn't settled this. It has the answer that the app gives today.

- **Should the 2-second pause follow other dialogs too?** No, only the confirmation of "Take the standard for the rest". A counselor's "Edit apartment" also opens over the Choices tab, and a slow second click on one of its buttons could land on a Choose.

## Rules that always hold

### Who may see and do what
- A **resident** sees only the apartments whose household they're in, and chooses only for those. A household can have several people, such as a couple and their daughter.
- A **counselor** sees every apartment. Only a counselor lists options, marks the standard, sets a moving date, changes a household, marks or cancels an order, changes its promised day, and marks it as installed or undoes that. They can also record a choice for a resident.
- An **admin** is a counselor who also gives out roles. Only an admin changes the village's settings.
- Anyone else who has an account sees no apartment.

### Choices and orders
- Every category has exactly one standard option.
- An option can be chosen only while its lead time still fits before moving day. Lead times are calendar days, and ready on moving day itself is in time.
- With nothing chosen, the standard applies on its own last day. Until it's ordered, the resident can still choose anything that fits.
- A choice that stops fitting before it's ordered is kept and flagged, and is never swapped for the standard.
- A standard is included in the price of the apartment. A new one can't cost extra, and a standard's price is never raised. One that was already saved with a price keeps it until it's lowered, and costs nothing in a copy.
- No change makes a household owe more for a category in which nothing is chosen. Undoing a choice goes back to the standard's price as it stands.
- A new standard has to fit too, or be no slower than the one that it replaces.
- A resident can undo a choice only while the standard still fits. A counselor can until it's ordered.
- That holds even where an earlier release saved the standard with a higher price than the choice's. The household then owes that price, which their screen shows, and the history has the undo.
- A choice changes only when someone chooses or undoes it, and says who made it and when. No edit of the options, order or cancellation clears or switches it.
- A resident may make 100 choices and undos for an apartment in one of the village's days. Further ones are refused, with advice to call the counselor. Refused calls and repeats don't count, and counselors and the rest of the household aren't affected.
- "Take the standard for the rest" never replaces or alters a choice that someone has already made, however old the screen is.
- It chooses only standards that its confirmation listed, and never adds to the extra cost.
- It never chooses a standard that can no longer be ready in time. The confirmation names such a category as left out, and the counselor can still order its standard.
- Each standard that it takes counts as one of a resident's 100 choices for the day. If they don't all fit in that limit, none is chosen, and the resident is advised to call the counselor.
- Each standard that it takes is an ordinary choice by whoever pressed it, made that day, with an entry of its own in the history.
- Whatever they list, 2,000 requests to take the standards that choose nothing add under 10 MB to the disk.
- A new category, even a copy of another apartment's, has no choice or order.
- Nothing is ordered for a resident who hasn't chosen, until the day that the standard applies.
- Once an option is ordered, nobody can replace it, however old their screen is. A counselor has to cancel the order first.
- An order is dated today, or up to 7 days back. It's never backdated to before its choice or, with nothing chosen, its standard's day.
- No edit of the options places, cancels, promises or installs an order.
- A promised day is from today to 730 days ahead when it's given. While an order has one, that's its ready day, whatever the lead time. Canceling the order drops it.
- Every order stays on the Orders screen until a counselor marks it as installed or cancels it.
- No screen or email gives a day that has passed as when an order will be ready.
- Nothing shows as installed unless a counselor marked it, on a day from the order's own to today. Its option, order day, promise and installed day then change only if a counselor undoes the mark, which puts the order back with its promise.
- An installed order is never flagged, counted, previewed or emailed as late.
- An apartment can be removed only when all its orders are installed or canceled. Its choices, past orders, household and history go with it.
- A change of moving date never removes or alters a choice or an order. An order that will be ready after the new date is flagged as late.
- An option that's chosen or ordered can't be removed, and stays what the household saw, apart from its lead time. Its name, price, description, color and texture are fixed.
- A moving date is never set in the past.
- Choosing, undoing a choice, ordering, canceling, changing a promise, installing, undoing that, setting another standard and changing the date each add an entry to the apartment's history, which says what was done. One about placing, promising or installing gives the day that it's about. So does renaming a category that has a choice or an order, and that entry gives both names.
- Choosing what's already chosen, marking the standard that's already marked, or repeating a promise changes nothing and adds no entry. It's refused wherever a first such call would be, as from an old screen.
- An entry names whoever made the change, and when. An apartment's history is never rewritten.
- Every entry in an apartment's history can be read by its household, newest first.

### Emails
- Until moving day is over, a household is emailed whenever a counselor's change to their apartment makes a choice or an order late.
- No email offers an option that can't be chosen when it's sent.
- The board flags each household in which nobody gets emails.

## Other rules
- An option's last day is moving day less its lead time, and lasts until midnight in the village's time zone.
- An order closes a category's other options, even before their last days are over. The list of what's coming up and the emails warn of that wherever it could happen.
- An order with no promise is ready on the day it was placed plus its lead time. A counselor can still edit that lead time, as for a supplier's delay.
- After its ready day, an order that isn't installed is past due. For lateness it then counts as ready today.
- Among the orders on their way, those that are past due come first, by their ready days. Late ones are next, and then the rest.
- On the Orders screen, an empty list is one line, with no way to sort it.
- The timeline draws a late order in red, and its key says so.
- An order can always be dated today, even if a corrected time zone has left its choice dated tomorrow.
- Canceling an order keeps the resident's choice. Ordering again counts from the new order's day.
- Choosing, ordering, promising, installing, undoing any of those, removing and changing the date are refused if what they depend on has changed since the screen showed it. For a category, that's its name, what's selected, its stage, its order with any promised or installed day, how many days late it is, the standard, and each option's name, price, description, swatch, last day and whether it's in reach. For removing an apartment, it's the name, who is moving in, the moving day and every category, but not the household's accounts.
- "Take the standard for the rest" is on the Choices tab, for the household and counselors. It lists each category that has no choice or order and whose standard still fits, and isn't shown when there's none. It sends no email.
- Its confirmation stays as it was when it opened, and says that the counselor may then order right away. A standard that an earlier release saved with a price is listed with that price, which the extra cost already includes.
- The 2 seconds after that confirmation closes also hold back the button that opens it. A press that begins in them is dropped even if it ends later.
- A listed category that has since been removed, or has changed in a way that would refuse a single choice, is left as it is. The others are still chosen. The screen says how many were, and names those that were left, as they were listed, until that notice is dismissed.
- A lead time is 0 to 730 days, and a moving date is less than five years away.
- The extra cost adds up what's chosen, and the standard wherever nothing is.
- The currency is only a label, which an admin may correct. That converts no price.
- A copy of another apartment's options doesn't follow later edits.
- On Mondays at about 9:00, a household is emailed if something is late, or a category with no choice has a deadline within 14 days. That stops after moving day. They're also emailed when the date changes.
- A household is emailed at once when a counselor lengthens a standard's lead time, sets another standard, adds a category, undoes a choice or cancels an order, if that category is left with no choice or order, and its standard's day is past or at most 14 days away. The email names the standard, and gives its day or says that it's late. It's never sent after moving day, and the counselor isn't asked to confirm.
- A household is emailed at once when a promise, a lead time or an undone installation changes how many days late an order is, and when the order of a choice or a standard is late as it's placed. The email says when it's now expected, or that it's past due, and whether that's in time. It's never sent after moving day.
- A household is emailed at once when a lead time changes how many days late a choice is that isn't ordered yet, and when canceling an order leaves a choice late. The email names the choice, and says how late it would be if ordered today, or that it's in time again. It's never sent after moving day.
- Every email that calls such a choice late, including Monday's and the one about a new date, says that they can switch until it's ordered. It lists the category's options that still fit, each with its price and last day, soonest first. If none fits, it advises calling the counselor.
- An email says what's true when it's sent. So one that was held up is dropped if it no longer applies, as when the household has since chosen or switched, the choice has been ordered, or the order has been installed or canceled.
- An email that the relay hasn't taken after three days is given up, and no screen says so.
- Someone who is disabled, or hasn't accepted their invitation, gets none of these emails.
- The board says "Nobody gets emails" for a household that has people, none of whom gets them, and "Not invited yet" for an empty one.
- While someone in a household hasn't accepted, its Household tab tells a counselor that an invitation lasts a week, and that adding them again sends a new one.
- The board counts installed orders apart from "Ordered", and keeps a past move while it has an order that isn't installed.
- The board's "Next deadline" is the earliest, from today on, of the last days to choose, the days that standards apply, and the last day to order each choice that isn't ordered yet. A last day to switch doesn't count.
- A corrected time zone doesn't start a resident's count again. It belongs to whichever day their latest choice or undo now falls on.
- The history begins with an apartment's latest 200 entries, and shows 200 older ones at each request.
