# Reviews

## January 8, 2027, of cc2180a
**No bug was found.**

### What was tried
- **On the built server, partly in Chromium:** a stranger's and a visitor's calls, a resident's calls to the counselors' queries, dates from year 1 to 9999 and at both ends of the five years, eight callers taking the standards at once, a kill and a restart, dates typed by keyboard, and printing the summary. With 300 apartments of 30 categories, all waiting to be ordered, the Orders screen opened in about 1.5 s, though its reply is tens of megabytes.
- **In scenes:** a confirmation left open past midnight, or while its reader was removed from the household; a lost reply and an outage while confirming; 101 categories; questions and previews left open while someone else changed the option, price or order; double presses; ordering the last row of a last page; every tab after moving day; a corrected time zone; other browser languages; odd prices, names and email addresses; an invited person who tries to join; and emails held up by the relay.

### For the owner to decide
None of these breaks a written rule, but each could hurt someone. The worst comes first. The examples use the ticket's Willow 12, with a move on April 30.

1. **Should a household be emailed at once when their choice stops fitting?** Ruth chooses Sage wool, and on Monday, March 1, after that morning's email, Cora lengthens it to 70 days. Ruth's screen flags it, but her next email is on March 8. By then the free standard's last day, March 5, has passed, and all that fits costs extra. That email says that the wool is late, and not that she can switch.
2. **Should they be emailed when the order of their choice is canceled, or placed late?** Sage wool is ordered on March 1, in time. Cora cancels it on March 4, which leaves it a day late, and orders it again. Neither step sends an email, though a promise that made it a day late would.
3. **Should rewriting a standard count as setting another?** On March 5, with nothing chosen, Cora renames Oatmeal loop to "Bare concrete" and orders it. She also removes the Paint category. No email is sent, and the history has only "ordered Bare concrete for Carpet".
4. **Should someone be emailed when they're added to a household?** Dee already has an account, and is added on Tuesday, March 2. She gets no email before the carpet's standard applies that Friday.
5. **Should a change of currency be recorded, or stop an old screen?** An admin changes USD to GBP. The ordered $900 carpet becomes £900, and a screen that still shows $180 chooses paint at £180. The history has no entry for the change.
6. **Should calls that choose nothing be limited too?** They don't count toward the 100 a day. A resident's script sent `take_standards` 15,000 times, listing a made-up category with a 60 KB name. In 31 s the server grew from 35 MB to 1 GB of memory and 920 MB of disk, and a restart freed neither. With smaller memory limits the growth slowed at half of the limit, and other people could still save. The page can't send such a call.
7. **Should a held-up email about a new date ever be dropped?** With the relay down, the date moves to May 10 and back. Ruth later gets two emails titled "A new moving date", each giving April 30. One that's held past moving day is still sent too.
8. **Should the warning about the time zone stay until one is set?** An admin who saves only the village's name makes the board's "Deadlines end at midnight UTC" go away, though they still do.

The three open questions in NOTES.md behave as it says. The first can cost money: where an earlier release saved a standard at $5,000, undoing a free choice leaves $5,000 owed. That was tried on the category's code, and not through a screen.
