# Notes

## Open questions
None.

## Rules that must always hold
Who holds a task

1. On any date, a task's holder is the first present person along its deputy chain, starting with its owner. If the chain loops, or ends at someone who has no deputy, the task is uncovered. Lending never changes who owns it.
2. Work never lands on someone who is away or has left the team, and the page never promises it to someone who has left.
3. Nobody has two absences on one day, is their own deputy, or has an absence that ends before it starts. Nobody can plan more than 366, not counting those that are over.
4. After "I'm back", "They're back" or "End time away", the person has no absence from today through the last day of that unbroken time away. Its days that are past stay recorded, and no other absence changes.

What people may do

5. Only today's holder or a manager can mark a task finished, and it's recorded in their own name. So an owner who is away can't, unless they're a manager.
6. Only its owner, today's holder or a manager can reopen a task, or write a note on it. Once it's finished, a holder who is neither its owner nor a manager can do so only if they finished it.
7. Only its owner or a manager can add, edit or delete a task, or start, change or stop its schedule. Only a manager can give it a new owner. The one exception is the next task that a finish makes (rule 18).
8. A note is in its writer's name, and has the time at which it was written. It's never changed, and it stays for just as long as its task does.
9. Only the person themselves or a manager can enter or change an absence. If a manager was the last to do so, the absence says who.
10. Only a manager can invite or disable someone, or set the team's time zone.
11. No rename or invitation makes two people share a name who didn't before, counting those who are invited or disabled. It's refused with "Someone already has that name." Case and spaces at the ends are ignored, a run of spaces counts as one, and i, I, ı and İ are one letter, but other accents count. Anyone may keep their own name or change its capitals, even if they already share it. An invitation can be sent again, and withdrawing one frees its name. An admin who is added through the server's settings is never refused for theirs.

What people see

12. A visitor sees nothing, and people join only by invitation. Everyone on the team sees who is away, and who holds their work. Only managers see Uncovered, and people's email addresses.
13. A task and its notes are seen by its owner and the managers. While it's open, they're also seen by whoever holds the owner's work today or is due to on a later day, however far off, even as a deputy's deputy. Once it's finished, they're also seen by its finisher, on any day when that person holds the owner's work. To anyone else it's as if it didn't exist, in every list, search, count and refusal.
14. Today lists just someone's own open tasks, and all the open tasks of each person whose work they hold today, even those that are due after the owner is back.
15. "Falling due with nobody present" has just the open tasks that nobody holds when they're due, or today if they're overdue. "Later dates with nobody present" has just those that have such a later date. So that these miss none, nobody who owns a task is ever removed.
16. An owner who is present is shown every note that others have written on their tasks since they last caught up, even if the server's clock has been set back. Only they can catch up, and only on what was on their screen.

Tasks that repeat

17. Each date of a schedule becomes a task just once, in order, even if it passes while an earlier task is still open. None is skipped or doubled unless the owner or a manager changes or ends the schedule.
18. Finishing a task that repeats makes the next one, due on the schedule's next date. It has the owner, title, instructions and schedule that the finished one had, even if that owner has left. Nobody has a say in those by finishing it.
19. A finished task doesn't repeat. Reopening it, or undoing the finish, doesn't bring its schedule back, and leaves the next task where it is.
20. "Last time" is always about the very task whose finish made this one, as that task stands now. If that's deleted, or hidden from the viewer (rule 13), there's none, and no older task takes its place. Showing it adds nothing to any task's notes or to anyone's news.

What people type, and what they're told

21. A task that's finished from its own screen has the note that was typed there, just once, and the box is emptied. A blank box adds nothing. The note and the finish are saved together, or not at all. If they're refused, the text stays, or is quoted in a notice if the task's screen has gone. "Mark finished" can't be pressed while "Add note" is still sending. README.md's limits give the one exception.
22. The page never doubts a change that it has confirmed, so leaving then brings no question, warning or wait. Leaving before a change is confirmed does warn, and the next page says that it may not have been saved, or that it wasn't once the server can tell.

## Other rules that people will notice
Days and time away
- The whole team shares one "today", which changes at midnight in the team's time zone. That's UTC until a manager sets it.
- An absence is made of whole days, and includes its first and its last. People are present on every other day, even at weekends and on public holidays.
- Someone who has left still passes work to their deputy on the days of an absence. On other days they're a dead end.
- The confirmation of "I'm back" gives the last day that's being given up. For someone who has left, the button reads "End time away", and the confirmation says that the work will be uncovered. It's refused if that time away has changed since it was shown, or the person has been disabled or enabled, and works when it's pressed again. "Remove" and editing affect one absence alone.

Tasks and news
- There may be several managers, and each manages the whole team.
- A tick on Today offers "Undo" for ten seconds, even if they go to another screen.
- Delete is refused if a note has been added since the task was shown, and works when it's pressed again. A finish isn't refused for that.
- Whatever others have written on someone's tasks, or finished for them, stays at the top of their Today screen until they press "I've caught up". It's held back while they're away, and gives each finished task's due date.
- A manager's edit, deletion or reassignment isn't news, and a task that's gone takes its unread notes with it. A reassigned task's notes are news to its new owner only if they were written since that person last caught up.
- A search finds the tasks that have all of its words in their title, owner or holder. It doesn't look in instructions or notes. The holder of an uncovered task is "Uncovered", and that of a finished one is whoever finished it.
- A click outside a form's dialog leaves it open, with what was typed. "Cancel" and Escape close it without saving.

Schedules
- A task can repeat every 1 to 52 weeks, or every 1 to 12 months. Its schedule starts at its due date, and runs through its "Until" date if it has one. An Until before that start is refused.
- Months keep the start's day of the month. One that's too short uses its last day, which doesn't shift later dates. Weekends and absences move no date.
- The next task has no notes, and may already be overdue. The finisher is told when it's due, or that there's none.
- A new due date moves that task alone, even past the next date or the Until. Ticking "Move later dates too", or changing how often it repeats, starts its schedule afresh from the due date that's being saved. Changing only the Until doesn't, and one that's before the next date makes the open task the last.
- Deleting the open task ends its schedule, and the confirmation says so. Finished ones stay.
- A task's "later dates" are those of its schedule that haven't become tasks yet, from today through 366 days after today. Each is held by whoever holds the owner's work on that date. They can't be finished or written on, and aren't counted as tasks. A task's own screen shows up to six, and "Coming to you" gives those in each coming loan.
- "Later dates with nobody present" has one row for each task, soonest first. The count in the menu is of the tasks there or under "Falling due with nobody present", each counted once. Uncovered doesn't say that all is covered while either has a row.
- The "Last time" panel is above a task's notes, and stays however that task is edited or finished. It gives the earlier task's due date as a link, who finished it and on what day or "Still open", and its latest note or "No note was left." On Today, the row of a task with no note of its own has that note, marked "Last time".
- A reopened task may be given a schedule of its own. If it's then finished again, it's "Last time" for both of the tasks that it made.
