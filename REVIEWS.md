# Reviews

## 8 January 2027, at d278479
I found one bug, a false warning. I found no lost data, wrong holder, leak or panic.

### What I tried
- **The built server:** a visitor and an outsider asking for "Last time", 100 rounds of three finishes and two notes at once, a kill and a restart, a second server on the same data, a journal cut short, and ADMIN_EMAIL set to a colleague's or an invitee's address.
- **The page, in scenes:** midnight with screens open, the clock set back across a restart, lost and late replies, two people editing one schedule, a task finished under an open dialog or a half-typed note, following the "Last time" link and coming back, a disabled owner, the years 1000 and 9999, and odd addresses.
- **The page, in Chromium:** a double click and a held Enter on a tick, a browser in another time zone, a phone's width, and markup and the longest title.
- **Size:** 60 people with 1,000 weekly tasks. With 8 absences each, Today loads in 0.3 s and Time away in 1.4 s. With a day off every week as well, all to one deputy, that deputy's Today takes 2.6 s and Time away 3 to 5 s.

### Bugs
**1. After a tick on Today, the page says that the finish may not have been saved, though it was.**
- **Input:** Ann ticks "Payroll" on Today, and is told "Finished “Payroll”. The next is due Fri, Mar 12." Two seconds later she reloads or closes the tab. In a scene: `tab.click("Finish Payroll"); wait(2s); tab.reload()`.
- **Right answer:** the page goes with no question, and the next one has no warning. The server has saved the finish, the page has said so, and nothing else is unsent. That's what happens if she waits 12 seconds.
- **What it did:** on the reload, the browser asked "Leave site?". The next page said "Your last change may not have been saved before you left. Please check." After a closed tab, it said so the next morning. It does this beside an open "Payroll", which is next week's, so she may well tick that too.
- **Also:** "Sign out", two seconds after a tick, showed "Please keep this page open while your changes are sent" for eight seconds, with the session still live. With no tick it's immediate. Closing the tab meanwhile did end the session.

### For the owner to decide
README.md or NOTES.md allows each of these. I saw each, and each could hurt someone.
1. **Whoever picks up a task often gets no "Last time".** Ann writes a note on Payroll, finishes it, and goes away with Bo as deputy. Bo holds the next one, but has no panel, no note in its row, and no sign that there was an earlier round. Nor has someone to whom a manager gives the next one. The ticket was written for these people, but rule 15 hides the earlier task from them. This is the open question in NOTES.md.
2. **Putting "Repeats" back after an Undo doubles the schedule, with no warning.** Ann finishes Payroll for the 5th and reopens it. It no longer repeats, so she sets it to every week again, and later finishes it. She now has two weekly Payrolls, both due on the 12th.
3. **An invisible character gets past the rule on names.** Bo renamed himself "Maya" followed by a zero-width space (U+200B), and it was accepted. You let look-alike letters go, but this needs no such letter, and works for any name.

These are as you've already settled them:
- A date with nobody present leaves Uncovered once it has passed behind an open task. Ann moved Payroll from 5 March to 4 April, and nobody was present on 12 March. On the 13th no list had it.
- If a manager deletes a task, its owner comes back to no word of it, or of the deputy's unread note on it.
- With 58,000 unread notes, "I've caught up" is refused as too large.

### Looks
"Finished by …" doesn't wrap. With a name of 40 characters it makes a task's screen wider than a phone, and with one of 77 it's drawn over the notes in the news on a desktop.

## 8 January 2027, a second look, at 4dbb83f
I found two minor bugs, and no loss of saved data, wrong holder, leak or panic. The false warning above is still there.

### What I tried
- **Upgrades:** data from the first release, carried through the one with schedules to this one, with tabs left open and a note half typed. Then going back to each.
- **Accounts:** invitations that are repeated, disabled or expired, a manager inviting an invited admin again, a change of role or a disabling under open screens, a restart with the first admin disabled or demoted, and a second person signing in on one browser.
- **The page, in scenes:** outages of an hour or two, replies lost for two minutes and then a second press, two people editing one absence, midnight in Kathmandu, a table's last page emptying, odd names, and searches in several scripts.
- **The page, in Chromium:** half-typed and impossible dates, typing on a slow network, and ten tabs at once, also over plain HTTP as on a local network. I compared 60 weeks of the timeline, the later dates of 24 monthly tasks and Uncovered's third list with a model of my own, and they all agreed.
- **Size:** 60 people after a year of 1,020 weekly tasks, which is 53,000 finished ones with a note each. No query took over 0.2 s. With all 60 away in one loop, Uncovered's 1,020 rows took 4 s to draw.
- **Not tried:** backups, and a real mail relay. `stet release` passes, but this machine lacks the tools for `--verify` and `stet deploy docker`.

### Bugs
**1. For someone who has left, "They're back" says that the work goes back to its owner, and leaves it with nobody.**
- **Input:** Ann owns "Payroll", and is away from 1 to 9 March with Bo as deputy. Maya disables her, and Bo still holds it, as NOTES.md says he should. On Time away, Maya presses "They're back" on Ann's absence, and then "End it". While an absence is under way, that button takes the place of "Remove".
- **Right answer:** the confirmation says that the work will be uncovered, or the button isn't offered. Work never lands on someone who has left (rule 3).
- **What it did:** it said "The work that's lent goes back to its owner today." Payroll then left Bo's Today, and nobody held it, though Uncovered did count it. Maya can't simply enter the absence again, since "Who is away" doesn't offer Ann.

**2. A Turkish name that's taken is accepted in other capitals.**
- **Input:** Ann's name is "Ayşe Yıldız". On his account screen, Bo renames himself "AYŞE YILDIZ". Inviting that name does the same, and so does "ipek" beside "İpek".
- **Right answer:** "Someone already has that name." README.md says that it's refused "whatever its case", and so does rule 21. "STRAUSS" is refused beside "Strauß", and "ZOË" beside "Zoë".
- **What it did:** it said "Your name has been saved."

### For the owner to decide
1. **"Mark finished" doesn't send a note that's typed below it.** Bo types "Bank file sent" on Ann's task, presses "Mark finished" without "Add note", and goes to Today. The text stays in its box until he leaves, but nothing warns him. Ann comes back to the finish with no note.
2. **A click outside a form's dialog throws away what was typed.** I added to a task's instructions and clicked beside the dialog. It closed with no question, and opened again without my text.
3. **A search doesn't look in instructions.** A word that's only there finds no task. NOTES.md says that a search "finds the tasks that have all of its words", but it goes by the title, the owner and the holder alone.
4. **A deputy can open an owner's tasks to any colleague, weeks ahead.** Ann will be away on 20 March with Bo as deputy. On the 1st Bo enters that day as his own absence, with Cy as deputy, and Cy can at once read the notes on her open tasks. Rule 15 allows that, and her timeline shows the new chain, but she isn't told.
