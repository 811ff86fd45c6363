# Finishes Before Moving Day

This is a web app in which new residents of a retirement village choose their carpets, paint and fittings. Each option takes some days to obtain and install, which is its *lead time*. An option *fits* if, ordered today, it would be ready by the resident's own moving day, and it can be chosen only while it fits. Each category has a *standard* option, which applies on its last day if nothing has been chosen.

- **Residents,** and relatives who help them, choose at their own pace, and can take the standard for the rest in one step. They see what slips out of reach next, and get an email when a deadline is near or something becomes late.
- **Counselors** list each apartment's options, follow each order until it's installed, and preview what another moving date would rule out before they change it.
- **Admins** are counselors who also change the village's settings and give out roles, under People. Any admin can demote or disable another.

Anyone can create an account, but sees no apartment until a counselor adds them to its household. [NOTES.md](NOTES.md) has the rules in full.

## Trying it
You need Stet, and Node 22.15 or later. Run this in the project's folder. It saves its data in data/, and prints each email in place of sending it.

    ADMIN_EMAIL=you@example.com ADMIN_PASSWORD=a-long-password stet run

1. **Sign in** at http://127.0.0.1:8080 with that address and password. Under Village, choose your time zone and press "Save settings".
2. **Add an apartment.** Under Apartments, press "Add an apartment". Name it Willow 12, say that Ruth Okafor is moving in, and pick the date 60 days from today. Keep the typical list of options, and press "Add apartment".
3. **Add its resident.** The Household tab is now open. Enter Ruth and ruth@example.com, and press "Add to the household". Her invitation is printed in the terminal.
4. **Choose, as Ruth.** Open the invitation's link in a private window, set a password, and sign in as ruth@example.com. Under Bedroom carpet, press Choose on Sage wool, which takes 49 days. Her extra cost becomes $900.00.
5. **Order it.** Back in your own window, open Orders, press "Mark ordered" beside Sage wool, and then "Mark as ordered". Ruth's screen now says that it has been ordered, and she can't choose another carpet.
6. **Preview an earlier date.** Under Apartments, open Willow 12 and then its "Moving date" tab, and pick the date 40 days from today. It shows that Sage wool would be 9 days late, and that River granite, Carrara quartz and Sea glass would be ruled out. Nothing changes unless you press the button below that.

## What's proved, and what's tested
To check all of this, run `stet prove --thorough` and then `stet test --thorough --scripts`. Some of the tests need Chromium.

### Proved of what's saved
These hold for every change to the data, even by code that's added later. They're in src/rules.stet and src/category.stet.

- **Access.** A resident changes nothing about the options but the choice, and only for their own apartment. Only counselors change apartments and households, and only admins change the settings.
- **Choices.** An option is chosen only while it fits, and a resident can undo a choice only while the standard fits. A choice says who made it and when, and no other edit of its category clears or switches it. A resident saves at most 100 choices and undos for an apartment in a day.
- **Standards.** Each category has one. Another option becomes the standard only if it costs nothing, and either fits or is no slower. No standard's price is raised, and with nothing chosen it isn't ordered before the day that it applies.
- **Orders.** Nobody can replace an ordered option until a counselor cancels the order. The days on which it's placed, promised and installed are each within the limits in NOTES.md. A chosen or ordered option changes only in its lead time, though an admin can relabel the currency.
- **Apartments.** A new moving date is never in the past, and alters no choice or order. An apartment isn't removed while it has an order that isn't installed.
- **The history.** Each new choice, order, promise and installation gets an entry, and so does undoing one, setting another standard or changing the date. An entry has the real person and time, and isn't changed while its apartment is there.

### Proved of what the server answers
These hold for today's queries and mutations, so a new one needs its own claims. src/expected.stet says what each reply has to hold.

- **Figures.** The statuses, deadlines, days late, counts and extra cost in an apartment's plan, a preview, the board and the list of orders are right for the saved data, and nothing that belongs in one is left out. The household can read every entry in its history.
- **Old screens.** Choosing, ordering, promising, installing, undoing any of those, setting the standard, and removing an option or a category are refused if the category has changed since the screen showed it. A date is changed only if its preview is still true, and an apartment is removed only if the screen had its date and categories as they are.
- **Up-to-date screens.** A choice, order, promise or installation that the rules allow is accepted and saved as asked, and so is undoing one.
- **Taking the standard for the rest.** If the day's limit has room for the list, each category on it that's still as it was shown gets its standard, provided that this fits and nothing is chosen or ordered. Whatever is sent, no choice is replaced and nothing more is owed.
- **Privacy.** Only counselors and an apartment's household are given the pass that reading its details, options or history takes. Anyone else who asks for its plan, history or people, or tries to choose for it, gets the same refusal whether or not it exists.

The proofs trust Stet's store and its sign-in. They say nothing of the page or of a call that panics, and the rules about changes don't look back at what an earlier release saved. Except for taking the standards, they don't say that a call about one category leaves the others alone.

### Only checked as it runs
- A new moving date is saved only if an email is waiting for each person in the household. So is a change that makes a choice or an order late before moving day is over.
- An entry is added to the history only when something about its apartment changes.
- A form doesn't save over someone else's edit, and an apartment isn't removed from a screen that was drawn before it was renamed.

### Only tested
Take anything else as only tested. These matter most:
- Working out today's date in the village's time zone, which every rule about time relies on, and writing a day in words.
- Every screen, including whether it sends back all that a decision depends on.
- Every email, including when it's sent, what it says and who gets it.
- That a counselor's valid change to the options, an apartment, its date or its household is accepted and saves what was typed, and that the board and the list of orders answer at all.
- Accounts and roles, and that no other reply gives away a neighbor's choice or moving date.
- The order of most lists, and the names and currency in a reply.
- Races, lost replies and restarts, how little a call that chooses nothing saves, and opening an earlier release's data and waiting emails.

## Putting it online
Stet's pages are experimental, and `stet doc KNOWN.pages` lists their known bugs.

For a hosting service, run `stet release --verify --target x86_64-linux-gnu` and then `stet deploy docker`, which adds a Dockerfile and out/backup. Ship everything in out/, and give it these settings. `stet doc DEPLOY BACKUPS` has the rest.
- HOST=0.0.0.0 serves other machines, and PORT is 8080 by default. HOSTS lists the names that people call it by, separated by commas, such as finishes.example.com. The server refuses any other, apart from an address or a local name such as localhost.
- STET_BEHIND_PROXY=https says that a proxy in front of it handles TLS. With no proxy, as on a local network, set it to `none`. Passwords and cookies then travel unencrypted.
- DATA is the folder that it saves in, which has to be on a disk that lasts. After the first start, set DATA_THERE=1, so that it won't start empty if that disk is missing. Back it up with `out/backup --from FOLDER --to NEW_FOLDER`, and never with cp.
- ADMIN_EMAIL and ADMIN_PASSWORD add an admin. Use an address that's yours, since its mail can reset the password. If no admin can sign in, a new address adds another.
- SMTP is the mail relay's HOST:PORT, and SMTP_LOGIN is user:password@HOST if it needs a login. MAIL_FROM is the sender's address, and SITE_URL is where an email's links lead, such as https://finishes.example.com.

Back up before you upgrade, since an earlier release may refuse the data that this one saves. Orders that were saved before the app followed deliveries aren't marked as installed. Once their ready days have passed they show as past due, and are late after moving day, until a counselor marks them.

## Limits
- Many residents double click slowly, so nothing on the Choices tab chooses or undoes for 2 seconds after the confirmation of "Take the standard for the rest" closes. Only that confirmation is followed by the pause, so a slow second click in another dialog, such as "Edit apartment", can land on a Choose.
- With nothing chosen or ordered, a counselor can rename the standard or remove its category, and that sends no email and leaves no entry in the history.
- Someone who already has an account isn't emailed when they're added to a household.
- The currency is only a label, so changing it converts no price, leaves no entry in the history, and doesn't stop a choice from a screen that shows the old one.
- An email about a new date isn't dropped for being out of date, so after a relay's outage two can give the same day, or one can come after moving day.
- The board's warning that deadlines end at midnight UTC goes once any setting has been changed, even if the time zone hasn't.
- An email that the relay hasn't taken after three days is given up, and no screen says so.
- Two people can have the same name in the history, and a name can't be changed once its account is in use, so the first admin is always "Admin".
- The timeline doesn't warn that an order closes a category's other options, though the Choices tab and the emails do.
- A form on the Orders screen closes unsaved if someone else's change moves its row to another page.

## Reading the code
Start with src/calendar.stet and src/category.stet, which have the deadlines. src/state.stet is what's saved, src/access.stet says who may see it, and src/expected.stet says what they're told. The page starts in site/src/app.stet, and AGENTS.md has the habits to keep. `stet run --watch` follows your edits, and serves the page on port 8081, so change a printed link to that port.

The page uses Stet's look, data table, tabs, dialogs, menus, toasts, combobox and icons. It leaves out extra/sortable, since categories stay in the order that they were added, and uploads, since an option has a drawn swatch and no photo. The timeline is drawn by hand, as there's no part for charts.
