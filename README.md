# Finishes Before Moving Day

A web app in which new residents of a retirement village choose their carpets, paint and fittings. Each option's deadline is counted back from their own moving day.

- **Residents,** and relatives who help them, choose at their own pace, and can take the standard for the rest in one step. They see what slips out of reach next and when each standard applies, and get an email when a deadline is near, a counselor brings a standard's day close, or an order's lateness changes.
- **Counselors** list each apartment's options, follow each order from the day it's placed until it's installed, and preview what another moving date would rule out before they change it.

NOTES.md has the rules, and the questions that are still open.

## Starting it
    ADMIN_EMAIL=you@example.com ADMIN_PASSWORD=a-long-password stet run --watch

Sign in at http://127.0.0.1:8081, and set the time zone under Village. Then add an apartment, which can start from a typical list of finishes, and add its resident to the household. `stet run` prints the emails that it would send, and needs Node 22.15 or later.

An admin invites counselors under People, and can demote or disable any other admin. Anyone can create an account, but sees no apartment until a counselor adds them to one.

### With data from an earlier release
Orders saved before this release have no promise and aren't installed. So any whose ready day has passed come back on the Orders screen as past due, are late once their moving day has passed too, and keep their apartments on the board until a counselor marks them as installed. Back up first, since an earlier release refuses the data that this one saves.

## What's proved, and what's tested
Run `stet prove --thorough` and `stet test --thorough --scripts`.

### Proved of what's saved
These hold for every mutation and job, including any that's added later, and are checked again on each save (src/rules.stet, and the type in src/category.stet). No change may skip their proof.
- Each category has one standard option, and starts with no choice or order.
- A choice is saved only while its lead time fits before moving day. A resident can undo one only while the standard fits.
- A category's standard is switched only to an option that fits, or that's no slower than the old one. A standard can still become late in other ways, such as a longer lead time.
- A new standard costs nothing, and no standard's price is raised. So while nothing is chosen in a category, what's owed for it never rises. Undoing a choice can still go back to a standard that an earlier release saved with a price.
- A choice says who really made it, and on which day. No edit of the options, order or cancellation clears or switches it, and choosing the same again leaves it as it is. A counselor can still undo it on purpose, and the history then says so.
- Each time that a resident changes an apartment's choices, their tally for the day goes up by one for each entry that this adds to the history, and never past 100. Nobody else adds to it, and nothing lowers it that day.
- With nothing chosen, the standard isn't ordered before the day that it applies.
- A new order is dated today, or up to 7 days back, and is never backdated to before its choice or, with no choice, its standard's day. Its option and date don't change while it stands, and no edit of the options places, cancels, promises or installs one.
- Only an order has a promise, which is from today to 730 days ahead when it's given, and goes when the order is canceled.
- Only a counselor marks an order as installed, on a day from the order's own to today. Its option, order day, promise and installed day then stay as they are until a counselor undoes the mark or removes the apartment. Undoing it changes nothing else about the order.
- A new moving date alters no choice or order, and is never in the past.
- An option that's chosen or ordered changes in nothing but its lead time, though an admin can relabel the currency, and goes only when its apartment does. An apartment isn't removed while it has an order that isn't installed, and leaves no options, history or household behind.
- A resident changes nothing about an apartment's options but the choice, and only in their own household. Only counselors change apartments and households, and only admins the settings.
- Each choice, undo, order, cancellation, changed promise, installation, undone installation, new standard and new moving date adds an entry to the history that says so, as does a new name for a category with a choice or an order. One about placing, promising or installing gives that day. Every entry has the real person and time, and none is changed while the apartment is there.

### Proved of what the server answers
These are claims on today's queries and mutations themselves, so a new one needs its own. src/expected.stet says what each reply has to hold.
- **An apartment's plan** has each of its categories and options. The stage, the late flag, the number of days late, the ready day, whether an order is past due, each last day, what's in reach and the extra cost are right for the saved data. So a promise outranks the lead time, an order that's past due counts as ready today, and one that's installed is never late. It has every coming deadline and no false one, with the nearest first. With nothing chosen or ordered, the standard is among them until its own day is over. A last day to choose or switch is marked if an order could cut it short, as the saved data stands.
- **A preview** has every option that the new date would rule out, leave late, apply by default or bring back, and no other, with the right number of days late. It never has an installed one. A counselor gets one for any date from today to under five years ahead, and for no other.
- **The board** has just the apartments that the person may see, with the right counts of what's to choose, to order, ordered, installed and late, and the right next deadline. **The list of orders** has just what's due, and every order that isn't installed or canceled, with the same figures as the plans.
- **The history** always answers the household and counselors. Each reply has that apartment's entries in their own words, skips none, and says so if there are older ones. So asking again from the last one reaches them all. They're in the order of their ids, and that this is the newest first is only tested.
- **An old screen is refused.** Choosing, ordering, promising, installing, undoing any of those, setting the standard, and removing an option or a category succeed only if what the screen said of that category is still true (NOTES.md lists what counts). So an order is of the option that was shown, and no later than was shown. Dated today it's exactly that late, and for any day it's as late as the page's formula for the warning says (share/lateness.stet). A date is changed only if its preview is still true, and an apartment is removed only if the screen had its moving day and each of its categories as they are.
- **An up-to-date screen is obeyed.** A choice, order, promise or installation that the rules allow is accepted, as is undoing one, and does what was asked. Repeating a choice, a standard or a promise adds no entry, and a repeated choice is accepted even at the day's limit.
- **Taking the standard for the rest** never replaces or alters a choice, and leaves what's owed for every category as it was, whatever the screen sends. It changes only categories that were listed and are still as they were shown. Each of those with no choice or order, and whose standard fits, gets that standard as the caller's choice of that day. The reply names the other listed ones, and its count is the number of entries that were added to the history. The household and counselors aren't refused while the day's limit has room for the whole list.
- **A stranger learns nothing.** Asking for another household's plan, history or people, or choosing, undoing or taking the standards for it, always gets the same refusal, whether or not the apartment exists (src/privacy.stet).

The compiler also checks that only the rules can look inside an apartment's details, options or history without a pass, and it's proved that a pass goes only to counselors and the household.

### Where the proofs stop
They take today's date as `Village.date_at` gives it. They trust Stet's store, and its sign-in to say who is calling and in which role. They say nothing of a call that panics, or of the page, which has to show a reply and send back what it showed. The rules about changes don't look back at rows that an earlier release saved.

### Only tested
- Working out today's date in the village's time zone, which all the rules about time rely on.
- That a counselor's valid change to the options, an apartment, its household or its moving date is accepted, and that the board and the list of orders answer at all.
- That residents are refused the counselors' queries, and that no other reply or email gives away a neighbor's choice or moving date.
- That the page keeps a past move on the board, and never gives a day that has passed as when an order will be ready.
- That the last release's data opens (test/before_installing has a sample).
- The order of options, of the board and of the list of orders, with what's past due first; and that no deadline, or line of a preview or a list, comes twice.
- Which categories "Take the standard for the rest" lists, and that its confirmation sends back just those. Also that it adds no second entry for a standard, sends no email, and saves nothing when it's refused.
- That a screen sends back all that a decision depends on (src/old_screens.tests).
- The names of apartments and people in a reply, its currency, and the day that it gives for a choice or an entry.
- That a standard which was saved with a price keeps it until it's lowered.
- Listing the household, the entry for a new lead time, and that there's no entry for a call that was refused.
- Accounts, every screen, and the emails, including when one is sent about a standard or an order; and races, lost replies and restarts.

Only checked at run time: that an entry is added to the history only when something about its apartment changes, that a form doesn't save over someone else's edit, and that an apartment hasn't been renamed since the screen that removes it was drawn.

## Reading the code
Start with src/calendar.stet and src/category.stet, which have the deadlines. src/state.stet is what's saved, src/access.stet says who may see it, and src/expected.stet what they're told. The page starts in site/src/app.stet.

The page uses Stet's look, data table, tabs, dialogs, menus, toasts, combobox and icons. It leaves out extra/sortable, since categories stay in the order that they were added, and uploads, since an option has a drawn swatch and no photo. The timeline is drawn by hand, as there's no part for charts.

## Putting it online
Stet's pages are experimental, and `stet doc KNOWN.pages` lists their known bugs.

For a hosting service, run `stet release --verify --target x86_64-linux-gnu` and then `stet deploy docker`, which adds a Dockerfile and out/backup. Ship everything in out/, and give it these settings. `stet doc DEPLOY BACKUPS` has the rest.
- HOST=0.0.0.0 serves other machines, and PORT is 8080 by default. HOSTS lists the names that people call it by, separated by commas, such as notes.example.com or a router's nas.lan or nas.fritz.box. The server refuses any other, apart from an address or a local name such as localhost.
- STET_BEHIND_PROXY=https says that a proxy in front of it handles TLS. With no proxy, as on a local network, set it to `none`. Passwords and cookies then travel unencrypted.
- DATA is the folder that it saves in, which has to be on a disk that lasts. After the first start, set DATA_THERE=1, so that it won't start empty if that disk is missing. Back it up with `out/backup --from FOLDER --to NEW_FOLDER`, and never with cp.
- ADMIN_EMAIL and ADMIN_PASSWORD add an admin. Use an address that's yours, since its mail can reset the password. If no admin can sign in, a new address adds another.
- SMTP is the mail relay's HOST:PORT, and SMTP_LOGIN is user:password@HOST if it needs a login. MAIL_FROM is the sender's address, and SITE_URL is where a mail's links lead.
