# Finishes Before Moving Day

A web app in which new residents of a retirement village choose their carpets, paint and fittings. Each option's deadline is counted back from their own moving day.

- **Residents,** and relatives who help them, choose at their own pace. They see what slips out of reach next and when each standard applies, and get an email when a deadline is near.
- **Counselors** list each apartment's options, work through what's to be ordered, and preview what another moving date would rule out before they change it.

NOTES.md has the rules, and the questions that the brief left open.

## Starting it
    ADMIN_EMAIL=you@example.com ADMIN_PASSWORD=a-long-password stet run --watch

Sign in at http://127.0.0.1:8081, and set the time zone under Village. Then add an apartment, which can start from a typical list of finishes, and add its resident to the household. `stet run` prints the emails that it would send, and needs Node 22.15 or later.

An admin invites counselors under People, and can demote or disable any other admin. Anyone can create an account, but sees no apartment until a counselor adds them to one.

## What's proved, and what's tested
Run `stet prove --thorough` and `stet test --thorough --scripts`.

Proved for every mutation and job, and checked again on each save (src/rules.stet, and the type in src/category.stet):
- Each category has one standard option.
- A choice is saved only while its lead time fits before moving day.
- With nothing chosen, the standard isn't ordered before the day that it applies.
- An ordered option isn't replaced while its order stands, and a new moving date alters no choice or order.
- An option that's chosen or ordered keeps its name and price, and goes only when its apartment does.
- A resident changes nothing about an apartment's options but the choice, and only in their own household. Only counselors change apartments and households, and only admins the settings.
- A moving date is never set in the past, and no entry in an apartment's history is changed while the apartment is there.

Proved of the function that decides. Passing it the right values, and showing its answer, are only tested:
- An option that fits can always be chosen, unless its category has been ordered.
- An option's last day is the last on which it fits, and something is late exactly when it would be ready after moving day.
- A preview flags each order that would be late, and each option that can be chosen now and then couldn't be.
- The pass that's needed to read an apartment's details, options or history goes only to counselors and its household.

Only tested: working out today's date in the village's time zone, which all the rules about time rely on; refusing an out-of-date screen; that a resident can't fall back to a standard that no longer fits; that no reply gives away a neighbor's choice; totals, lists, emails and every screen; and races, lost replies and restarts.

## Reading the code
Start with src/calendar.stet and src/category.stet, which have the deadlines. src/state.stet is what's saved, and src/access.stet says who may see it. The page starts in site/src/app.stet.

The page uses Stet's look, data table, tabs, dialogs, menus, toasts, combobox and icons. It leaves out extra/sortable, since categories stay in the order that they were added, and uploads, since an option has a drawn swatch and no photo. The timeline is drawn by hand, as there's no part for charts.

## Putting it online
Stet's pages are experimental, and `stet doc KNOWN.pages` lists their known bugs.

For a hosting service, run `stet release --verify --target x86_64-linux-gnu` and then `stet deploy docker`, which adds a Dockerfile and out/backup. Ship everything in out/, and give it these settings. `stet doc DEPLOY BACKUPS` has the rest.
- HOST=0.0.0.0 serves other machines, and PORT is 8080 by default. HOSTS lists the names that people call it by, separated by commas, such as notes.example.com or a router's nas.lan or nas.fritz.box. The server refuses any other, apart from an address or a local name such as localhost.
- STET_BEHIND_PROXY=https says that a proxy in front of it handles TLS. With no proxy, as on a local network, set it to `none`. Passwords and cookies then travel unencrypted.
- DATA is the folder that it saves in, which has to be on a disk that lasts. After the first start, set DATA_THERE=1, so that it won't start empty if that disk is missing. Back it up with `out/backup --from FOLDER --to NEW_FOLDER`, and never with cp.
- ADMIN_EMAIL and ADMIN_PASSWORD add an admin. Use an address that's yours, since its mail can reset the password. If no admin can sign in, a new address adds another.
- SMTP is the mail relay's HOST:PORT, and SMTP_LOGIN is user:password@HOST if it needs a login. MAIL_FROM is the sender's address, and SITE_URL is where a mail's links lead.
