# Notes

## Open questions
None.

## Rules that must always hold
Who holds a task
1. On any date, a task's holder is the first present person along its deputy chain, starting with its owner.
2. If the chain loops, or ends at someone who has no deputy, the task is uncovered.
3. Work never lands on someone who is away, or who has left the team.
4. An owner who is present holds all of their own work. Lending never changes who owns it.
5. Nobody has two absences on one day, so nobody has two deputies at once. Nobody can plan more than 366, not counting those that are over.
6. Nobody is their own deputy, and no absence ends before it starts.

What people may do

7. Only today's holder or a manager can mark a task finished, and it's recorded in their own name.
8. Only its owner, today's holder or a manager can reopen a task, or write a note on it. Once it's finished, a holder who is neither its owner nor a manager can do so only if they finished it.
9. Only its owner or a manager can add, edit or delete a task, or start, change or stop its schedule. Only a manager can give it a new owner. The one exception is that finishing a task hands its schedule on to the next (rule 23).
10. A note is in its writer's name, and has the time at which it was written. It's never changed, and it stays for just as long as its task does.
11. Only the person themselves or a manager can enter or change an absence.
12. Only a manager can invite or disable someone, or set the team's time zone.

What people may see

13. A visitor sees nothing. People join by invitation.
14. Everyone on the team sees who is away, and who holds their work.
15. A task and its notes are seen by its owner and the managers. While it's open, they're also seen by whoever holds the owner's work today or is due to on a later day. Once it's finished, they're also seen by its finisher, on any day when that person holds the owner's work. To anyone else it's as if it didn't exist, in every list, search, count and refusal.
16. Only managers see the list of uncovered tasks, and people's email addresses.

What people are shown

17. Today lists just someone's own open tasks, and those of each person whose work they hold today.
18. The managers' first list has just the open tasks that fall due with nobody present, and their third has just those that have a later date with nobody present. So that they miss none, nobody who owns a task is ever removed.
19. An owner who is present is shown every note that others have written on their tasks since they last caught up, even if the server's clock has been set back. Only they can catch up, and only on what was on their screen.

Coming back

20. After "I'm back", "They're back" or "End time away", the person has no absence from today through the last day of that unbroken time away. Its days that are past stay recorded, and no other absence changes.

Names

21. No rename or invitation makes two people share a name who didn't before, counting those who are invited or disabled. Case and spaces at the ends are ignored, and a run of spaces counts as one. The letters i, I, ı and İ are one letter, but other accents count.

Tasks that repeat

22. Each date of a schedule becomes a task just once, in order. None is skipped or doubled unless the owner or a manager changes or ends the schedule.
23. Finishing a task that repeats makes the next one, with the same owner, title, instructions and schedule, due on the schedule's next date. Nobody has a say in those by finishing it.
24. A finished task doesn't repeat, and nor does it when it's reopened.
25. "Last time" is always about the very task whose finish made this one, as that task stands now. It's shown only to someone who may see that task (rule 15).
26. Showing "Last time" adds nothing to any task's notes or to anyone's news.

What people type, and what they're told

27. A task that's finished from its own screen has the note that was typed there, just once. The note and the finish are saved together, or not at all.
28. The page never doubts a change that it has confirmed, so leaving then brings no question, warning or wait. A change that's still unconfirmed does warn.
29. The page never promises work to someone who has left.

## Other rules that people will notice
- An absence is made of whole days, and includes its first and its last.
- Weekends and public holidays aren't absences. People are present on every day that they haven't entered.
- The whole team shares one "today", which changes at midnight in the team's time zone. That's UTC until a manager sets it.
- There may be several managers, and each manages the whole team. An admin is a manager who also gives out roles.
- A manager may choose someone else's deputy, as when they enter a sick day or close a gap. The absence then says which manager last changed it.
- An owner who is away can't finish their own task, unless they're a manager. They can press "I'm back" first.
- An overdue task is judged by today, and not by the day that it was due. It's on the managers' list for as long as nobody holds it.
- A deputy holds all of the owner's open tasks, including those that are due after the owner is back.
- A deputy's own choice of deputy opens the owner's work to that person at once, however far off those days are (rule 15).
- Someone who has left still passes work to their deputy on the days of an absence. On other days they're a dead end.
- The confirmation of "I'm back" gives the last day that's being given up. It's refused if any of those absences has changed since it was shown, or another has joined them, or the person has been disabled or enabled, and works when it's pressed again. "Remove" and editing affect one absence alone.
- For someone who has left, that button reads "End time away", and its confirmation says that the work which the time away passes on will be uncovered.
- Delete is refused if a note has been added since the task was shown, and works when it's pressed again. A new note doesn't stop anyone finishing a task.
- "Mark finished" adds what's in the note box, and empties it. A blank box adds nothing. If the note or the finish is refused, the text stays, or is quoted in a notice if the task's screen has gone. The button can't be pressed while "Add note" is still sending.
- A tick on Today offers "Undo" for ten seconds, even if they go to another screen.
- If someone leaves before a change is confirmed, their next page says that it may not have been saved. Where the server can then say that it wasn't, the page says so.
- Whatever others have written on someone's tasks, or finished for them, stays at the top of their Today screen until they press "I've caught up". It's held back while they're away.
- An owner isn't told if a manager edits, deletes or reassigns their task, and a task that's gone takes its unread notes with it.
- A reassigned task's notes are news to its new owner only if they were written since that person last caught up. The rest are on the task's own screen, so a task can arrive with no news at all.
- A name that's taken is refused with "Someone already has that name." People can change the capitals in their own name, an invitation can be sent again, and withdrawing one frees its name.
- People who already share a name keep it, and can do all that anyone can. An admin who is added through the server's settings is never refused for their name.
- A click outside a form's dialog leaves it open, with what was typed. "Cancel" and Escape close it without saving.
- Tasks and notes have no quota. README.md gives the limit on catching up.
- A search can be up to 200 characters long, and finds the tasks that have all of its words. It goes by a task's title, owner and holder alone, and not by its instructions or notes. For a finished task, the holder is whoever finished it.
- A task can repeat every 1 to 52 weeks, or every 1 to 12 months. Its schedule starts at its due date, and runs through its "Until" date if it has one. An Until before that start is refused.
- Months keep the start's day of the month. One that's too short uses its last day, which doesn't shift later dates. Weekends and absences move no date.
- The next task has no notes, and may already be overdue. It's made even if its owner has left. The finisher is told when it's due, or that there's none. Reopening, or undoing a finish, leaves it where it is.
- A new title or instructions carry on to later tasks, and so does a new owner. A new due date moves that task alone, even past the next date or the Until.
- Ticking "Move later dates too", or changing how often a task repeats, starts its schedule afresh from the due date that's being saved. Changing only the Until doesn't. An Until that's after the start, but before the next date, makes the open task the last.
- Deleting the open task ends its schedule, and the confirmation says so. Finished ones stay.
- A task's "later dates" are those of its schedule that haven't become tasks yet, from today through 366 days after today. Each is held by whoever holds the owner's work on that date. They aren't tasks, so they can't be finished or written on, and aren't counted.
- A date that passes while an earlier task is still open is no longer a later date, but still becomes a task in its turn.
- A task's own screen shows up to six of its later dates. "Coming to you" gives those that fall in each coming loan.
- The third list has one row for each task, soonest first. The count in the menu is of the tasks on the first list or the third, each counted once. Uncovered doesn't say that all is covered while either has a row.
- The news gives the due date of every finished task, since those of one schedule share a title.
- A task that was made by finishing another has a "Last time" panel above its notes. That gives the earlier task's due date as a link, who finished it and on what day or "Still open", and its latest note or "No note was left."
- The panel stays when the task is edited, starts its schedule afresh, stops repeating or is finished. If the earlier task is deleted, or hidden from the viewer, there's no panel, and no older task takes its place. So what every deputy should know goes in the instructions.
- On Today, the row of a task with no note of its own has the panel's note, marked "Last time".
- A reopened task may be given a schedule of its own. If it's then finished again, it's "Last time" for both of the tasks that it made.
