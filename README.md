# Lent While I Am Away

A team's task list that follows each person's chosen deputies through overlapping vacations, and gives the work back when its owner returns.

- **Today** has what you hold, whom you're covering, and what's coming to you. When you return, it welcomes you with the notes from whoever held your work.
- **Time away** has the team's timeline. As you enter an absence, it shows where the work would go, and any loop or dead end.
- **Tasks** lists all that you may see, open or finished.
- **Uncovered** shows managers the tasks that fall due with nobody present, and lets them close each gap. It looks 366 days ahead for those that repeat.

A task can repeat every so many weeks or months. Finishing it makes the next one, which shows how things went "Last time" to whoever may see that earlier task.

NOTES.md has the rules, and what was decided where SPEC.md is silent.

## Limits
- A name that someone else has is refused, whatever its case or extra spaces. So that this holds in Turkish too, i, I, ı and İ count as one letter. Letters that only look alike aren't caught, so "Maya" with a Cyrillic "а", or with an invisible character in it, counts as another name.
- Tasks and notes have no quota, since colleagues are invited and can be disabled. But beyond some 57,000 unread notes, "I've caught up" is refused as too large, until the tasks that have them are deleted. A finished task in the news counts as two notes.
- One person can plan up to 366 absences, and a search can have up to 200 characters.
- If "Add note" fails, and the task already has a note with the very same text, "Mark finished" takes that for the typed note and adds none.

## Starting it

    ADMIN_EMAIL=you@example.com ADMIN_PASSWORD=a-long-password stet run --watch

Open http://127.0.0.1:8081 and sign in. On the People screen, set the team's time zone and invite your colleagues. `stet run` prints the invitations in place of mailing them, and a built server does that with SMTP=log. With no settings the server starts too, and its page says how to add the first account. An admin is a manager who can also give roles, and can demote or disable another admin.

    stet prove --thorough
    stet test --thorough --scripts    # needs Node 22.15 or later, Python 3 and Chromium

## What's proved
Who holds a task
- On today or any later date, the holder is the first present person along the deputy chain. Work is uncovered only at a loop or a dead end, and following a chain always ends.
- Work never lands on someone who is away, has left or hasn't joined. An owner who is present holds their own.

Who can read a task
- Its owner and the managers can. While it's open, so can whoever holds the owner's work today or is due to later. Once it's finished, so can its finisher, on a day when they hold the owner's work.
- No query can read its wording or its notes without passing that check. That no count or refusal gives a hidden task away is only tested.

What the server sends
- Today has just your own open tasks, even while you're away, and the open tasks of just the people whose work you hold today.
- Uncovered's first list has just the open tasks that nobody holds when they're due, or today if they're overdue. Its second has just the other open tasks that nobody holds today.
- Its third has just the repeating tasks that will come round with nobody present, from today through 366 days after, each with its first such date. A date that has passed behind a task that's still open is on no list until it becomes a task.
- An owner who is present is sent every note that others have written on their tasks since they last caught up. Catching up is refused unless the screen had every one of those. A task that has been deleted or reassigned takes its unread notes with it.

What people may do
- Only today's holder or a manager can finish a task, and only in their own name. Either can always finish an open one, if their screen is up to date.
- Only its owner or a manager can add, edit or delete a task, or start, change or stop its schedule. The one exception is the next task that a finish makes.
- Only its owner, today's holder or a manager can reopen a task or write on it. Once it's finished, a deputy can do so only if they finished it.
- Only a manager can reassign a task, set the time zone, or enter or change someone else's absence.
- Someone whom these rules allow is never refused permission on a saved task, except to reopen one that's open, or to finish, edit or reassign one that's finished.
- Nobody can have two absences on one day, and no task can be given to an unknown owner.
- Every new absence has to pass the limit of 366 planned. Counting them is only tested.
- A finish that's sent with a note adds just that note, once, to the task that's finished. One that's sent without adds none. That "Mark finished" sends what's in the box, and that a refused finish saves no note, are only tested.
- A note is in its writer's name, is never edited, and stays for as long as its task does. Notes and finishes have their true time, and nobody can catch up for someone else.

Tasks that repeat
- Finishing one makes just one next task, unless the schedule has no more dates. It has the same owner, title, instructions and schedule, and is due on the schedule's next date, allowing for short months and Until. So finishing never skips or doubles a date, though starting or changing a schedule can.
- A reopened task doesn't repeat, and reopening changes no other task. Reassigning keeps the schedule as it is.
- Ticking "Move later dates too", or changing how often a task repeats, starts its schedule afresh from the due date that's saved. Any other edit that leaves it repeating keeps the schedule's start and its place.

Last time
- It's always about the very task whose finish made this one. It gives that task's due date, who finished it or that it's open, and its latest note, all as they are now.
- You're sent it if, and only if, that earlier task still exists and you can read it. So a deputy gets none for a round that someone else finished, and a new owner usually gets none either.
- Any "Last time" note on Today is that same latest note, and goes only to someone who can read that earlier task.
- Showing it changes nothing that's saved.

Coming back
- Once "I'm back" is accepted, the person has no absence from today through the last day of their unbroken time away. Its past days are kept with their deputy, and no other absence has changed.

Names
- No rename or invitation gives someone a name that anyone else has, unless it was already theirs. Which spellings count as the same name is only tested.

### Where the proofs stop
- They rely on Stet's store, and on its sign-in for who is calling and in what role. They say nothing of a call that panics.
- They take today's date as given, and go by a person's saved row for whether they've joined or left.
- They end at the server's reply. They don't cover a list's order, that nothing is in it twice, or what else a row shows besides the task itself.
- They know people by their accounts. That the right name is shown for a holder, a finisher or a note's writer is only tested.
- "Since they last caught up" and "latest note" go by the order of the ids that the store gives out, and not by the clock. The exception is someone who last caught up under an early release, until they next do.

## What's checked as it runs
Each change is checked for these, and isn't saved if it breaks one.
- Nobody is their own deputy, and no absence ends before it starts.
- A deleted task leaves no notes behind.
- The id of a new note or finish comes after that of the owner's last catch-up.
- Someone who owns a task isn't removed. The proof of the manager's lists relies on that, and so does making the next task.
- A finished task has no schedule.

## What's only tested
- Working out today's date, and that a person's row keeps step with their account.
- What's coming to you, the Tasks screen, the count of uncovered tasks, the finished tasks in the news, and that the news has nothing extra. src/model.tests compares these with a plain model, on generated steps.
- The third list's chain and its count of further dates, and that a task has only one row there. The later dates on a task's screen, and their holders.
- That a new task's schedule starts at its due date, that one is refused if it's out of range or ends before it starts, that the next task has no notes, and what the finisher is told.
- That each row on Today gets last time's note when it has none of its own, and only then, and the days that "Last time" gives.
- The notes on a task's own screen, and its own latest note in its row.
- The order of each list, when the news says "Welcome back", and the chain that's drawn for a stretch of days.
- That a mutation saves what was asked for, apart from who finished a task. That includes who last changed an absence, and that catching up clears the news.
- That "I'm back" is accepted unless that time away has changed since it was shown, or the person has been disabled or enabled. The day that its confirmation gives, and what that says of where the work goes.
- That every letter makes the same name in each of its cases, Turkish ones included, and that other accents count.
- That a name that's free or already one's own is accepted, that an admin from the settings is never refused for theirs, and that a refused invitation sends no mail.
- That Delete is refused if the task has a note that wasn't shown.
- That no reply or refusal gives away a task or its notes to an outsider, a deputy whose loan has ended, a deputy who didn't finish it or a former owner.
- That only managers see email addresses and uncovered tasks, or invite and disable people, and that visitors see nothing.
- Accounts, screens that are out of date, people acting at once, lost replies and crashes.
- Everything on the page. src/notes.tests follows typed text through generated presses and lost replies, src/leaving.tests leaves the page after each of 18 changes, and src/dialogs.tests clicks beside each form's dialog. The compiler also checks that no screen uses one of Stet's dialogs that such a click would close.

The tests time the server for a team of 60 people with 480 absences and either 5,000 tasks or 1,000 weekly ones, one owner with 366 absences and 5,000 tasks, and coming back from 366 absences in a row. They also time Today once those weekly tasks have been round, with one deputy holding them all.

## Reading the code
Start with share/roster.stet, which follows a chain for both the server and the page. share/schedules.stet has a repeating task's dates. Lemmas are in share/proofs/ and src/proofs/. In src/, state.stet has what's saved, rules.stet how it may change, and access.stet who may see and do what. The screens are in site/src/. Run `stet accept` after changing a saved type.

The page uses Stet's look, data table, dialogs, toasts, tabs, menus, tooltips, combobox, avatars and icons. A form's dialog is an AlertDialog with an ordinary dialog's role, since a click outside would close a Dialog. The timeline isn't a data table, since its bars span columns. Colleagues are picked with a plain select and not the combobox, since a team is short enough to scroll through.

## Putting it online
Stet's pages are experimental, and `stet doc KNOWN.pages` lists their known bugs.

For a hosting service, run `stet release --verify --target x86_64-linux-gnu` and then `stet deploy docker`, which adds a Dockerfile and out/backup. Ship everything in out/, and give it these settings. `stet doc DEPLOY BACKUPS` has the rest.
- HOST=0.0.0.0 serves other machines, and PORT is 8080 by default. HOSTS lists the names that people call it by, separated by commas, such as notes.example.com or a router's nas.lan or nas.fritz.box. The server refuses any other, apart from an address or a local name such as localhost.
- STET_BEHIND_PROXY=https says that a proxy in front of it handles TLS. With no proxy, as on a local network, set it to `none`. Passwords and cookies then travel unencrypted.
- DATA is the folder that it saves in, which has to be on a disk that lasts. After the first start, set DATA_THERE=1, so that it won't start empty if that disk is missing. Back it up with `out/backup --from FOLDER --to NEW_FOLDER`, and never with cp. Once a task has a schedule, a release from before schedules won't start on that data.
- ADMIN_EMAIL and ADMIN_PASSWORD add an admin. Use an address that's yours, since its mail can reset the password. If no admin can sign in, a new address adds another.
- SMTP is the mail relay's HOST:PORT, and SMTP_LOGIN is user:password@HOST if it needs a login. MAIL_FROM is the sender's address, and SITE_URL is where a mail's links lead.
