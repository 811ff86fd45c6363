# Finishes Before Moving Day

A web app in which new residents of a retirement village choose their carpets, paint and fittings. Each option's deadline is counted back from their own moving day.

- **Residents,** and relatives who help them, choose at their own pace, and can take the standard for the rest in one step. They see what slips out of reach next and when each standard applies, and get an email when a deadline is near, a counselor brings a standard's day close, or a choice's or an order's lateness changes. An email about a late choice lists what they can still switch to.
- **Counselors** list each apartment's options, follow each order from the day it's placed until it's installed, and preview what another moving date would rule out before they change it. Their board flags any household in which nobody gets emails.

Many residents double click slowly. So for 2 seconds after the confirmation of "Take the standard for the rest" closes, whether it was accepted or declined, nothing on that Choices tab chooses or undoes. Those buttons look unavailable, and a press in that time is dropped.

NOTES.md has the rules, and any question that's still open.

## Starting it
    ADMIN_EMAIL=you@example.com ADMIN_PASSWORD=a-long-password stet run --watch

Sign in at http://127.0.0.1:8081, and set the time zone under Village. Then add an apartment, which can start from a typical list of finishes, and add its resident to the household. `stet run` prints the emails that it would send, and needs Node 22.15 or later.

An admin invites counselors under People, and can demote or disable any other admin. Anyone can create an account, but sees no apartment until a counselor adds them to one.

### With data from an earlier release
Orders saved before the app followed deliveries have no promise and aren't installed. So any whose ready day has passed come back on the Orders screen as past due, are late once their moving day has passed too, and keep their apartments on the board until a counselor marks them as installed. Back up first, since an earlier release refuses the data that this one saves.

## What's proved, and what's tested
Run `stet prove --thorough` and `stet test --thorough --scripts`.

### Proved of what's saved
These hold for every change to the data, even by code that's added later, and are checked again on each save (src/rules.stet and src/category.stet). An option *fits* if, ordered today, it would be ready by moving day.

**Choices**
- An option is chosen only while it fits. A resident can undo a choice only while the standard fits.
- A choice says who really made it, and on which day. Choosing the same again leaves it as it is.
- Editing a category's options, or placing or canceling its order, never clears or switches its choice.
- A chosen or ordered option changes in nothing but its lead time, and goes only when its apartment does. An admin can still relabel the currency of its price.
- A resident saves at most 100 choices and undos for an apartment in a day. Nobody else uses up that limit.

**Standards**
- Each category has one standard option, and starts with no choice or order.
- Another option becomes the standard only if it fits, or is no slower than the old one. A standard can still become late in other ways, such as a longer lead time.
- A new standard costs nothing, and no standard's price is raised. So while nothing is chosen in a category, what's owed for it never rises. Undoing a choice can still go back to a standard that an earlier release saved with a price.
- With nothing chosen, the standard isn't ordered before the day that it applies.

**Orders**
- Nobody can replace an ordered option, or change its order's date, until a counselor cancels the order.
- A new order is dated today, or up to 7 days back. It's never backdated to before its choice or, with no choice, its standard's day.
- Editing a category's options never places, cancels, promises or installs its order.
- Only an order has a promised day. That's from today to 730 days ahead when it's given, and goes when the order is canceled.
- Only a counselor marks an order as installed, on a day from the order's own to today. Its option and its days are then fixed, until a counselor undoes the mark or removes the apartment. Undoing the mark changes nothing else about the order.

**Apartments**
- A new moving date alters no choice or order, and is never in the past.
- An apartment isn't removed while it has an order that isn't installed. Its options, history and household go with it.
- A resident changes nothing about the options but the choice, and only for their own apartment. Only counselors change apartments and households, and only admins the settings.

**The history**
- It gets an entry for each choice, order, changed promise and installation, and for undoing or canceling one. It also gets one when another option becomes the standard, the moving date changes, or a category with a choice or an order is renamed.
- Every entry has the real person and time, and none is changed while the apartment is there.
- It doesn't cover every edit. With nothing chosen or ordered, a counselor can rename the standard or remove the category, and leave no entry.

### Proved of what the server answers
These are proved of today's queries and mutations, so a new one needs its own claims. src/expected.stet says what each reply has to hold.

**What people are told**
- An apartment's plan has all its categories and options. Each status, last day, ready day and number of days late is right for the saved data, as are what fits, what's past due and the extra cost.
- A promise outranks the lead time, an order that's past due counts as ready today, and an installed one is never late.
- The plan has every coming deadline and no false one, with the nearest first. With nothing chosen or ordered, the standard is among them until its own day is over. A last day is marked if, as things stand, an order could cut it short.
- A preview of another moving date has just the options that it would rule out, leave late, apply by default or bring back, with the right number of days late. It never has an installed one. A counselor gets a preview for any date from today to under five years ahead, and for no other.
- The board has just the apartments that the person may see, with the right counts and next deadline.
- The Orders screen is sent every order that's on its way. Under "To order" it's sent just the choices that aren't ordered yet, and the standards that apply within a week or already do. Its figures are the same as the plans'.
- The household and counselors can read every entry in the history, a page at a time.

**Old and up-to-date screens**
- Choosing, ordering, promising, installing, undoing any of those, setting the standard, and removing an option or a category are refused if the category has changed since the screen showed it. NOTES.md lists what counts as a change.
- So an order is of the option that was shown, and is no later than was shown. It's exactly as late as the formula behind the page's warning says (share/lateness.stet).
- A moving date is changed only if its preview is still true. An apartment is removed only if the screen had its moving day and all its categories as they are.
- From an up-to-date screen, a choice, order, promise or installation that the rules allow is accepted and saved as asked. So is undoing one.
- Repeating a choice, a standard or a promise adds no entry. A repeated choice is accepted even at the day's limit.

**Taking the standard for the rest**
- It never replaces or alters a choice, or changes what's owed, whatever the screen sends.
- It changes only categories that were listed and are still as they were shown. Each of those gets its standard, as the caller's choice of that day, if it has no choice or order and the standard fits.
- The reply has just the ids of those that got their standard, and as many as the entries that it added to the history. So it's empty if nothing was chosen, whatever was listed.
- It's accepted from a counselor, and from a resident whose limit for the day has room for the whole list.

**Privacy**
- Reading an apartment's details, options or history takes a pass, which only counselors and its household are given (src/access.stet).
- Anyone else who asks for its plan, history or people, or tries to choose, undo or take the standards for it, gets the same refusal whether or not it exists (src/privacy.stet).

### Where the proofs stop
- They trust Stet's store, and its sign-in to say who is calling and in which role.
- They say nothing of a call that panics, or of the page, which has to show a reply and send back what it showed.
- The rules about changes don't look back at what an earlier release saved.
- Except for taking the standards, they don't say that a call about one category leaves the apartment's others alone. Any choice or order that it did change would be in the history.

### Only tested
- Working out today's date in the village's time zone, which all the rules about time rely on.
- Writing a day in words. So it's proved that an entry about an order, a promise, an installation or a moving date is made from the right day, and only tested that it reads as that day.
- That a counselor's valid change to the options, an apartment or its household is accepted, and saves what they typed, such as a lead time or the first moving date. Also that a valid change of moving date is accepted, and that the board and the list of orders answer at all.
- That only an admin gives out roles, that residents are refused the counselors' queries, and that no other reply or email gives away a neighbor's choice or moving date.
- That the page keeps a past move on the board, and never gives a day that has passed as when an order will be ready.
- That the last release's data opens (test/before_installing has a sample), and that a standard which was saved with a price keeps it until it's lowered.
- The order of options, of the board, of the list of orders and of the history; and that no deadline, or line of a preview or a list, comes twice.
- Which categories "Take the standard for the rest" lists, that its confirmation sends back just those, and that the page names any that were left alone. Also that it adds no second entry for a standard, sends no email, and changes nothing when it's refused.
- That a call to choose, undo or take the standards saves under 1 KB if it changes nothing. test/disk.py measures the disk on the built server.
- The 2-second pause after that confirmation. Some of its tests need Chromium.
- That the board flags just the households that no email would reach, and that a resident can't ask which of their neighbors' those are.
- That an email names what a change made late, offers only what can be chosen, and lists all of that for a late choice (src/letters.tests).
- That a screen sends back all that a decision depends on (src/old_screens.tests).
- The names of apartments and people in a reply, its currency, and the day that it gives for a choice or an entry.
- Listing the household, the entry for a new lead time, and that there's no entry for a call that was refused.
- Accounts, every screen, and the emails, including when one is sent; and races, lost replies and restarts.

### Only checked as it runs
- A change of moving date, or a change that makes a choice or an order late before moving day is over, is saved only if an email is waiting for each person in the household. That it's the right email, and that it's sent, are only tested.
- An entry is added to the history only when something about its apartment changes.
- A form doesn't save over someone else's edit.
- An apartment isn't removed from a screen that was drawn before it was renamed.

## Reading the code
Start with src/calendar.stet and src/category.stet, which have the deadlines. src/state.stet is what's saved, src/access.stet says who may see it, and src/expected.stet what they're told. The page starts in site/src/app.stet.

The page uses Stet's look, data table, tabs, dialogs, menus, toasts, combobox and icons. It leaves out extra/sortable, since categories stay in the order that they were added, and uploads, since an option has a drawn swatch and no photo. The timeline is drawn by hand, as there's no part for charts.

## Putting it online
Stet's pages are experimental, and `stet doc KNOWN.pages` lists their known bugs.

For a hosting service, run `stet release --verify --target x86_64-linux-gnu` and then `stet deploy docker`, which adds a Dockerfile and out/backup. Ship everything in out/, and give it these settings. `stet doc DEPLOY BACKUPS` has the rest.
- HOST=0.0.0.0 serves other machines, and PORT is 8080 by default. HOSTS lists the names that people call it by, separated by commas, such as notes.example.com or a router's nas.lan or nas.fritz.box. The server refuses any other, apart from an address or a local name such as localhost.
- STET_BEHIND_PROXY=https says that a proxy in front of it handles TLS. With no proxy, as on a local network, set it to `none`. Passwords and cookies then travel unencrypted.
- DATA is the folder that it saves in, which has to be on a disk that lasts. After the first start, set DATA_THERE=1, so that it won't start empty if that disk is missing. Back it up with `out/backup --from FOLDER --to NEW_FOLDER`, and never with cp.
- ADMIN_EMAIL and ADMIN_PASSWORD add an admin. Use an address that's yours, since its mail can reset the password. If no admin can sign in, a new address adds another.
- SMTP is the mail relay's HOST:PORT, and SMTP_LOGIN is user:password@HOST if it needs a login. MAIL_FROM is the sender's address, and SITE_URL is where a mail's links lead.
