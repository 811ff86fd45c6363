# Notes
No question about the spec is open. README.md has the app's limits, and says what "fits" and "lead time" mean.

## Rules that always hold

### Who may see and do what
- A **resident** sees only the apartments whose household they're in, and chooses only for those. A household can have several people, and anyone who is in none sees no apartment.
- A **counselor** sees every apartment, and can record a choice for a resident. Only a counselor lists options, marks the standard, sets a moving date, changes a household, or places, cancels, promises or installs an order, or undoes any of that.
- An **admin** is a counselor who also gives out roles. Only an admin changes the village's settings.

### Standards
- Every category has exactly one standard option. With nothing chosen, it applies on its own last day, and isn't ordered before then. Until it's ordered, the resident can still choose anything that fits.
- A new standard has to fit, or be no slower than the one that it replaces.
- A new standard can't cost extra, and a standard's price is never raised, so no change makes a household owe more for a category in which nothing is chosen. A standard that an earlier release saved with a price keeps it until it's lowered, and costs nothing in a copy.

### Choices
- An option can be chosen only while it fits. Lead times are calendar days, and ready on moving day itself is in time.
- A choice changes only when someone chooses or undoes it, and says who made it and when. One that stops fitting before it's ordered is kept and flagged, and is never swapped for the standard.
- A resident can undo a choice only while the standard still fits, and a counselor can until it's ordered. The household then owes the standard's price as it stands, even if that's more.
- An option that's chosen or ordered can't be removed, and changes in nothing but its lead time.
- A new category, even a copy of another apartment's, has no choice or order.
- A resident may make 100 choices and undos for an apartment in one of the village's days. Further ones are refused, with advice to call the counselor. Refused calls and repeats don't count, and nobody else is affected. After a corrected time zone, the count belongs to whichever day their latest choice or undo now falls on.

### Taking the standard for the rest
- The Choices tab offers it to the household and counselors while there's a category with no choice or order whose standard still fits. Its confirmation lists those, names any whose standard is too late as left out, says that the counselor may then order right away, and stays as it was when it opened.
- It chooses only standards that were listed and still fit, though a counselor can still order one that's too late. It never replaces or alters a choice, however old the screen is, and never adds to the extra cost. A standard that has a price is listed with it, which the extra cost already includes.
- A listed category that has since been removed, or has changed in a way that would refuse a single choice, is left as it is, and the others are still chosen. The screen says how many were, and names those that were left, as they were listed, until that notice is dismissed.
- Each standard that it takes is an ordinary choice by whoever pressed it, made that day, with its own entry in the history and no email. Each counts toward a resident's 100. If there isn't room for them all, none is chosen, and the resident is advised to call the counselor.
- In the 2-second pause after the confirmation, whether it was accepted or declined, the buttons that choose, undo or open it again look unavailable. A press that begins in the pause is dropped even if it ends later.
- Whatever they list, 2,000 requests that choose nothing add under 10 MB to the disk.

### Orders
- Once an option is ordered, nobody can replace it, however old their screen is, until a counselor cancels the order. No edit of the options places, cancels, promises or installs one.
- An order can always be dated today, or else up to 7 days back. It's never backdated to before its choice or, with nothing chosen, its standard's day.
- A promised day is from today to 730 days ahead when it's given. While an order has one, that's its ready day, whatever the lead time. Canceling the order drops the promise, and keeps the choice.
- Every order stays on the Orders screen until a counselor marks it as installed or cancels it.
- No screen or email gives a day that has passed as when an order will be ready.
- Nothing shows as installed unless a counselor marked it, on a day from the order's own to today. Its option and its days then change only if a counselor undoes the mark, which puts the order back with its promise.
- An installed order is never flagged, counted, previewed or emailed as late.

### Apartments
- A moving date is never set in the past. Changing it never removes or alters a choice or an order, and an order that will be ready after the new date is flagged as late.
- An apartment can be removed only when all its orders are installed or canceled. Its choices, past orders, household and history go with it.

### The history
- Choosing, ordering, changing a promise, installing, undoing any of those, setting another standard and changing the date each add an entry that says what was done. One about placing, promising or installing gives the day that it's about. Renaming a category that has a choice or an order adds one too, with both names.
- Repeating a choice, a standard or a promise changes nothing and adds no entry. It's refused wherever a first such call would be, as from an old screen.
- An entry names whoever made the change, and when, and is never rewritten. The household can read every one, newest first.

### Emails
- Until moving day is over, a household is emailed whenever a counselor's change to their apartment makes a choice or an order late.
- No email offers an option that can't be chosen when it's sent.
- The board flags each household in which nobody gets emails. It says "Nobody gets emails", or "Not invited yet" for an empty one.

## Other rules

### Days and prices
- An option's last day is moving day less its lead time, and lasts until midnight in the village's time zone. An order closes the category's other options even before then, and the list of what's coming up and the emails warn of that wherever it could happen.
- A lead time is 0 to 730 days, and a moving date is less than five years away.
- An order with no promise is ready on the day that it was last placed, plus its lead time as that now stands. After its ready day, one that isn't installed is past due, and for lateness counts as ready today.
- The extra cost adds up what's chosen, and the standard wherever nothing is.
- A copy of another apartment's options doesn't follow later edits.

### Screens
- A screen is too old to decide from once any of these has changed. For a category, they're its name, what's selected, its stage, its order with any promised or installed day, how many days late it is, the standard, and each option's name, price, description, swatch, last day and whether it's in reach. For removing an apartment, they're its name, who is moving in, the moving day and every category, but not the household's accounts.
- Among the orders on their way, those that are past due come first, by their ready days. Late ones are next, and then the rest. An empty list of orders is one line, with no way to sort it.
- The timeline draws a late order in red, and its key says so.
- The board counts installed orders apart from "Ordered", and keeps a past move while it has an order that isn't installed.
- The board's "Next deadline" is the earliest, from today on, of the last days to choose, the days that standards apply, and the last day to order each choice that isn't ordered yet. A last day to switch doesn't count.
- While someone in a household hasn't accepted, its Household tab tells a counselor that an invitation lasts a week, and that adding them again sends a new one.
- The history begins with an apartment's latest 200 entries, and shows 200 older ones at each request.

### When a household is emailed
- They're emailed whenever their date changes. No other email is sent after moving day, and nobody gets any while they're disabled or haven't accepted their invitation.
- On Mondays at about 9:00, they're emailed if something is late, or a category with no choice has a deadline within 14 days.
- They're emailed at once when a counselor lengthens a standard's lead time, sets another standard, adds a category, undoes a choice or cancels an order, if that category is left with no choice or order, and its standard's day is past or at most 14 days away. The email names the standard, and gives its day or says that it's late.
- They're emailed at once when a promise, a lead time or an undone installation changes how many days late a choice or an order is, and when placing or canceling an order leaves one late. For an order, the email says when it's now expected or that it's past due, and whether that's in time. For a choice, it says how late it would be if ordered today, or that it's in time again.
- Every email that calls a choice late before it's ordered says that they can still switch. It lists the options that fit, each with its price and last day, soonest first, or advises calling the counselor if there's none.
- An email says what's true when it's sent. So news of a category that was held up is dropped if it no longer applies, as when the household has since chosen or switched, the choice has been ordered, or the order has been installed or canceled.
