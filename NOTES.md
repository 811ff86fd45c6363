# Notes

## Open questions
The brief is silent on these. Each has the answer that the app gives today.

- **On which day does the standard option apply?** On its own last day, since a day later it couldn't be ready in time. That leaves the counselor one day to order it on time. Until they do, the resident can still choose anything that fits.
- **What happens to a choice that was made in time, but stops fitting before it's ordered?** It's kept and flagged, and is never swapped for the standard behind the resident's back. The resident can choose something that fits, or the counselor can order it late or fall back to the standard.
- **Do weekends and holidays count?** Yes. Lead times are calendar days, so a counselor should allow for days off in them.
- **Is an option that's ready on moving day itself in time?** Yes.

## Rules that always hold

### Who may see and do what
- A **resident** sees only the apartments whose household they're in, and chooses only for those. A household can have several people, such as a couple and their daughter.
- A **counselor** sees every apartment. Only a counselor lists options, marks the standard, sets a moving date, changes a household, and marks or cancels an order. They can also record a choice for a resident.
- An **admin** is a counselor who also gives out roles. Only an admin changes the village's settings.
- Anyone else who has an account sees no apartment.

### Choices and orders
- Every category has exactly one standard option.
- An option can be chosen only while its lead time still fits before moving day.
- Nothing is ordered for a resident who hasn't chosen, until the day that the standard applies.
- Once an option is ordered, nobody can replace it, however old their screen is. A counselor has to cancel the order first.
- A change of moving date never removes or alters a choice or an order. An order that will be ready after the new date is flagged as late.
- An option that's chosen or ordered can't be removed, renamed or given another price.
- A moving date is never set in the past.
- An apartment's history is never rewritten.

## Other rules
- An option's last day is moving day less its lead time, and lasts until midnight in the village's time zone.
- An order is ready on the day it was marked as ordered plus its lead time.
