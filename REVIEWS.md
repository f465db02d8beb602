# Reviews

## 8 January 2027, at d278479
I found one bug, a false warning. I found no lost data, wrong holder, leak or panic.

### What I tried
- **The built server:** a visitor and an outsider asking for "Last time", 100 rounds of three finishes and two notes at once, a kill and a restart, a second server on the same data, a journal cut short, and ADMIN_EMAIL set to a colleague's or an invitee's address.
- **The page, in scenes:** midnight with screens open, the clock set back across a restart, lost and late replies, two people editing one schedule, a task finished under an open dialog or a half-typed note, following the "Last time" link and coming back, a disabled owner, the years 1000 and 9999, and odd addresses.
- **The page, in Chromium:** a double click and a held Enter on a tick, a browser in another time zone, a phone's width, and markup and the longest title.
- **Size:** 60 people with 1,000 weekly tasks. With 8 absences each, Today loads in 0.3 s and Time away in 1.4 s. With a day off every week as well, all to one deputy, that deputy's Today takes 2.6 s and Time away 3 to 5 s.

### Bugs
**1. After a tick on Today, the page says that the finish may not have been saved, though it was.**
- **Input:** Ann ticks "Payroll" on Today, and is told "Finished “Payroll”. The next is due Fri, Mar 12." Two seconds later she reloads or closes the tab. In a scene: `tab.click("Finish Payroll"); wait(2s); tab.reload()`.
- **Right answer:** the page goes with no question, and the next one has no warning. The server has saved the finish, the page has said so, and nothing else is unsent. That's what happens if she waits 12 seconds.
- **What it did:** on the reload, the browser asked "Leave site?". The next page said "Your last change may not have been saved before you left. Please check." After a closed tab, it said so the next morning. It does this beside an open "Payroll", which is next week's, so she may well tick that too.
- **Also:** "Sign out", two seconds after a tick, showed "Please keep this page open while your changes are sent" for eight seconds, with the session still live. With no tick it's immediate. Closing the tab meanwhile did end the session.

### For the owner to decide
README.md or NOTES.md allows each of these. I saw each, and each could hurt someone.
1. **Whoever picks up a task often gets no "Last time".** Ann writes a note on Payroll, finishes it, and goes away with Bo as deputy. Bo holds the next one, but has no panel, no note in its row, and no sign that there was an earlier round. Nor has someone to whom a manager gives the next one. The ticket was written for these people, but rule 15 hides the earlier task from them. This is the open question in NOTES.md.
2. **Putting "Repeats" back after an Undo doubles the schedule, with no warning.** Ann finishes Payroll for the 5th and reopens it. It no longer repeats, so she sets it to every week again, and later finishes it. She now has two weekly Payrolls, both due on the 12th.
3. **An invisible character gets past the rule on names.** Bo renamed himself "Maya" followed by a zero-width space (U+200B), and it was accepted. You let look-alike letters go, but this needs no such letter, and works for any name.

These are as you've already settled them:
- A date with nobody present leaves Uncovered once it has passed behind an open task. Ann moved Payroll from 5 March to 4 April, and nobody was present on 12 March. On the 13th no list had it.
- If a manager deletes a task, its owner comes back to no word of it, or of the deputy's unread note on it.
- With 58,000 unread notes, "I've caught up" is refused as too large.

### Looks
"Finished by …" doesn't wrap. With a name of 40 characters it makes a task's screen wider than a phone, and with one of 77 it's drawn over the notes in the news on a desktop.
