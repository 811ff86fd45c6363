# Reviews
The owner has since answered every question below. The first review's 1, 2 and 6 and the second's 1 and 2 were faults, and are fixed. The rest keep the answers that the app gave.

## January 8, 2027, of cc2180a
**No bug was found.**

### What was tried
- **On the built server, partly in Chromium:** a stranger's and a visitor's calls, a resident's calls to the counselors' queries, dates from year 1 to 9999 and at both ends of the five years, eight callers taking the standards at once, a kill and a restart, dates typed by keyboard, and printing the summary. With 300 apartments of 30 categories, all waiting to be ordered, the Orders screen opened in about 1.5 s, though its reply is tens of megabytes.
- **In scenes:** a confirmation left open past midnight, or while its reader was removed from the household; a lost reply and an outage while confirming; 101 categories; questions and previews left open while someone else changed the option, price or order; double presses; ordering the last row of a last page; every tab after moving day; a corrected time zone; other browser languages; odd prices, names and email addresses; an invited person who tries to join; and emails held up by the relay.

### For the owner to decide
None of these breaks a written rule, but each could hurt someone. The worst comes first. The examples use the ticket's Willow 12, with a move on April 30.

1. **Should a household be emailed at once when their choice stops fitting?** Ruth chooses Sage wool, and on Monday, March 1, after that morning's email, Cora lengthens it to 70 days. Ruth's screen flags it, but her next email is on March 8. By then the free standard's last day, March 5, has passed, and all that fits costs extra. That email says that the wool is late, and not that she can switch.
2. **Should they be emailed when the order of their choice is canceled, or placed late?** Sage wool is ordered on March 1, in time. Cora cancels it on March 4, which leaves it a day late, and orders it again. Neither step sends an email, though a promise that made it a day late would.
3. **Should rewriting a standard count as setting another?** On March 5, with nothing chosen, Cora renames Oatmeal loop to "Bare concrete" and orders it. She also removes the Paint category. No email is sent, and the history has only "ordered Bare concrete for Carpet".
4. **Should someone be emailed when they're added to a household?** Dee already has an account, and is added on Tuesday, March 2. She gets no email before the carpet's standard applies that Friday.
5. **Should a change of currency be recorded, or stop an old screen?** An admin changes USD to GBP. The ordered $900 carpet becomes £900, and a screen that still shows $180 chooses paint at £180. The history has no entry for the change.
6. **Should calls that choose nothing be limited too?** They don't count toward the 100 a day. A resident's script sent `take_standards` 15,000 times, listing a made-up category with a 60 KB name. In 31 s the server grew from 35 MB to 1 GB of memory and 920 MB of disk, and a restart freed neither. With smaller memory limits the growth slowed at half of the limit, and other people could still save. The page can't send such a call.
7. **Should a held-up email about a new date ever be dropped?** With the relay down, the date moves to May 10 and back. Ruth later gets two emails titled "A new moving date", each giving April 30. One that's held past moving day is still sent too.
8. **Should the warning about the time zone stay until one is set?** An admin who saves only the village's name makes the board's "Deadlines end at midnight UTC" go away, though they still do.

The three open questions in NOTES.md behave as it says. The first can cost money: where an earlier release saved a standard at $5,000, undoing a free choice leaves $5,000 owed. That was tried on the category's code, and not through a screen.

## January 8, 2027, a second review, of ed5d3ea
**No bug was found.** This one looked where the review above didn't.

### What was tried
- **Accounts and mail, on the built server with a local relay:** a counselor acting on an admin's or a counselor's invitation, a restart after the first admin was disabled or demoted, 1,300 accounts, control characters and a header in the names that emails give, full and unknown mailboxes among good ones, and a start with no mail settings.
- **The saved data:** each file cut short, emptied, removed or changed by one bit, a linked folder, and a second server on the same folder. The server either had the test apartment's whole history or didn't start. With 40 categories of 50 options, taking the standards took about a second, and the date could still be changed and the apartment removed.
- **In Chromium:** double clicks with real pauses, choosing by keyboard, the date slider, a preview on a slow network, copying an apartment that's moved or removed meanwhile, typing left in one apartment while another is opened, a demotion or an ended session under an open screen, far time zones, five currencies, widths from 320 to 1,280, and the counselor's summary on A4.
- **In scenes:** an edit abandoned in one option before another with the same id is opened, an expired invitation, a relay that's down for days, midnight on the days that the clocks change, a tab left open for 11 days, and random presses from eight screens. One `wait` of six days or more with a tab open reports a loop of requests. The same time in waits of a day doesn't, so that looks like the simulator's doing.
- **Not tried:** `stet deploy docker` and its backup, and what `--verify` adds to a release, since this copy of Stet lacks their tools. The release itself passed.

### For the owner to decide
None of these breaks a written rule. The worst comes first.

1. **Should the board flag a household that no email can reach?** Dee is her household's only member, and misses the week in which her invitation works. She gets no reminders, and "Get a new link" sends nothing, though it tells her to ask for another invitation. The board's "Not invited yet" went when she was added, and nothing took its place. Only the Household tab and People show that she hasn't accepted, and neither says that the link has expired.
2. **Should a slow second click on "Choose these standards" be able to choose an upgrade?** With the typical list, in a window of 1,280 by 800, that button is right over River granite's Choose. A second click after 0.45 s is dropped. One after 0.7 s replaces the standard with the granite, at $1,900, with no question. The screen shows it, and it can be undone until it's ordered, but many residents click slowly.
3. **Should a counselor be told when an email is given up?** The relay is down for 80 hours, during which Cora changes the moving date. Her screen says that the household is emailed, but that email is never sent, even once the relay is back. After an outage of 48 hours it does go out.
4. **Should names be told apart, and be correctable?** A relative joins under the counselor's name, "cora". The name that's typed when she's added to the household is ignored. She chooses a $2,600 countertop, and the history says "cora chose Carrara quartz", just as it does for the real Cora's choices. Once an account is in use nobody can change its name, so the first admin is always "Admin".
5. **Should the timeline warn that an order closes the other options?** With a move in 60 days, it shows Quick vinyl's "Time left to choose" as 50 days. The standard applies in 4, and ordering that closes the vinyl. The Choices tab and the emails say so, but the timeline doesn't.
6. **Should a form on the Orders screen outlast its row's place on the page?** Cora is typing a promise for the 25th order when a colleague places one that sorts above it. Her row moves to page 2, and the form closes unsaved, with a notice that quotes her date. A "Mark ordered" form that she hasn't typed in closes with no notice.
