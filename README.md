# Lent While I Am Away

A team's task list that follows each person's chosen deputies through overlapping vacations, and gives the work back when its owner returns.

- **Today** has what you hold, whom you're covering, and what's coming to you. When you return, it welcomes you with the notes from whoever held your work.
- **Time away** has the team's timeline. As you enter an absence, it shows where the work would go, and any loop or dead end.
- **Tasks** lists all that you may see, open or finished.
- **Uncovered** shows managers the tasks that fall due with nobody present, and lets them close each gap. It looks 366 days ahead for those that repeat.

A task can repeat every so many weeks or months. Finishing it makes the next one, which shows how things went "Last time" to whoever may see that earlier task.

NOTES.md has the rules, and what was decided where SPEC.md is silent.

## Limits
- A name that someone else has is refused, whatever its case or extra spaces. Letters that only look alike aren't caught, so "Maya" with a Cyrillic "а", or with an invisible character in it, counts as another name.
- Tasks and notes have no quota, since colleagues are invited and can be disabled. But beyond some 57,000 unread notes, "I've caught up" is refused as too large, until the tasks that have them are deleted. A finished task in the news counts as two notes.
- One person can plan up to 366 absences, and a search can have up to 200 characters.

## Starting it

    ADMIN_EMAIL=you@example.com ADMIN_PASSWORD=a-long-password stet run --watch

Open http://127.0.0.1:8081 and sign in. On the People screen, set the team's time zone and invite your colleagues. `stet run` prints the invitations in place of mailing them, and a built server does that with SMTP=log. With no settings the server starts too, and its page says how to add the first account. An admin is a manager who can also give roles, and can demote or disable another admin.

    stet prove --thorough
    stet test --thorough --scripts    # needs Node 22.15 or later, Python 3 and Chromium

## What's proved
Who holds a task
- On today or any later date, the holder is the first present person along the deputy chain. Work is uncovered only at a loop or a dead end, and following a chain always ends.
- Chains go by just the people and absences that are saved. So work never lands on someone who is away, has left or hasn't joined, and an owner who is present holds their own.

What the server sends
- Today has just your own open tasks, and just the people whose work you hold today, each with just their open tasks. Your own are still sent while you're away, and the page shows them as lent.
- A manager's list has just the open tasks that nobody holds when they're due, or today if they're overdue. The second list has just the others that nobody holds today.
- Their third list has just the tasks that have a later date with nobody present, each with its first such date.
- An owner who is present is sent every note that others have written on their tasks since they last caught up. Catching up is refused unless the screen had every one of those.
- The one function through which a query can read a task gives it to just these people: its owner, a manager, whoever holds the owner's work today or later if it's open, and its finisher if they hold the owner's work today. It's asked for the person who is signed in, and a note can only be read by way of its task.

What people may do
- No mutation lets anyone but today's holder or a manager finish a task, or finish one in another's name. Either of them can always finish an open task, if their screen is up to date.
- No mutation breaks the rules on who may add, edit, delete, reassign, reopen or write on a task, change an absence, or set the time zone. Editing includes starting, changing or stopping a schedule, and the only task that a deputy can add is the one that their finish makes. The permission check on a saved task refuses someone whom those rules allow only because it's already finished, or already open.
- No mutation lets anyone but its owner or a manager change a finished task or write on it, except its finisher on a day when they hold the owner's work.
- No mutation saves an absence that overlaps another of the same person's, adds one beyond the 366 that they may have planned, or gives a task to an unknown owner.
- No mutation edits a note, removes one while its task remains, gives a note or a finish a false time, or catches up for someone else.

Tasks that repeat
- Whoever finishes a task that repeats, just one next task is made, unless the schedule has no more dates. It has the same owner, title, instructions and schedule, and is due on the earliest of the schedule's dates that hasn't become a task. Every later one is still to come, so none is skipped or doubled. That covers short months and Until.
- A reopened task doesn't repeat, and reopening changes no other task. Reassigning keeps the schedule as it is.
- An edit that leaves a task repeating starts its schedule afresh from the saved due date if later dates are moved too, or if how often it repeats has changed. Otherwise the schedule keeps its start and its place.

Last time
- No mutation changes which task's finish made another, and a new task can name only the one whose finish is making it.
- Anyone who can see a task is sent its "Last time" if, and only if, that earlier task is still saved and they may see it too. It has that task's due date, its finisher and the time or that it's open, and its latest note or that it has none, all as they're saved now.
- Any "Last time" note that Today is sent for a task is the latest note of that same earlier task, and goes only to someone who may see that one.
- Showing it changes nothing that's saved, since it's read by queries, which the compiler doesn't let write.

Coming back
- Once "I'm back" is accepted, the person has no absence from today through the last day of their unbroken time away. Its past days are kept with their deputy, and no other absence has changed.

Names
- No rename or invitation gives someone a name that anyone else has, unless it was already theirs.

### Where the proofs stop
- They rely on Stet's store, and on its sign-in for who is calling and in what role. They say nothing of a call that panics.
- They take today's date as given, and go by a person's saved row for whether they've joined or left.
- They end at the server's reply. They don't cover a list's order, or that nothing is in it twice.
- "Since they last caught up" and "latest note" go by the order of the store's ids. For someone whose last catch-up was saved with no id, by an earlier release, the first goes by the clock.

## What's checked as it runs
Each change is checked for these, and isn't saved if it breaks one.
- Nobody is their own deputy, and no absence ends before it starts.
- A deleted task leaves no notes behind.
- The id of a new note or finish comes after that of the owner's last catch-up.
- Someone who owns a task isn't removed. The proof of the manager's lists relies on that, and so does making the next task.
- A finished task has no schedule.

## What's only tested
- Working out today's date, and that a person's row keeps step with their account.
- What's coming to you, the Tasks screen, the count of uncovered tasks, the finished tasks in the news, and that the news has nothing extra. src/model.tests compares these with a plain model, on generated steps.
- The third list's chain and its count of further dates, and that a task has only one row there. The later dates on a task's screen, and their holders.
- That a new task's schedule starts at its due date, that one is refused if it's out of range or ends before it starts, that the next task has no notes, and what the finisher is told.
- That each row on Today gets last time's note when it has none of its own, and only then. The days that "Last time" gives, and the name of its note's writer.
- The order of each list, when the news says "Welcome back", and the chain that's drawn for a stretch of days.
- That a mutation saves what was asked for, apart from who finished a task. That includes who last changed an absence, and that catching up clears the news.
- That "I'm back" is accepted unless that time away has changed since it was shown, and the day that its confirmation gives.
- Which spellings count as the same name, that a name that's free or already one's own is accepted, that an admin from the settings is never refused for theirs, and that a refused invitation sends no mail.
- That Delete is refused if the task has a note that wasn't shown.
- That no reply or refusal gives away a task or its notes to an outsider, a deputy whose loan has ended, a deputy who didn't finish it or a former owner.
- That only managers see email addresses and uncovered tasks, or invite and disable people, and that visitors see nothing.
- Accounts, screens that are out of date, people acting at once, lost replies and crashes.
- Everything on the page.

The tests time the server for a team of 60 people with 480 absences and either 5,000 tasks or 1,000 weekly ones, one owner with 366 absences and 5,000 tasks, and coming back from 366 absences in a row. They also time Today once those weekly tasks have been round, with one deputy holding them all.

## Reading the code
Start with share/roster.stet, which follows a chain for both the server and the page. share/schedules.stet has a repeating task's dates. Lemmas are in share/proofs/ and src/proofs/. In src/, state.stet has what's saved, rules.stet how it may change, and access.stet who may see and do what. The screens are in site/src/. Run `stet accept` after changing a saved type.

The page uses Stet's look, data table, dialogs, toasts, tabs, menus, tooltips, combobox, avatars and icons. The timeline isn't a data table, since its bars span columns. Colleagues are picked with a plain select and not the combobox, since a team is short enough to scroll through.

## Putting it online
Stet's pages are experimental, and `stet doc KNOWN.pages` lists their known bugs.

For a hosting service, run `stet release --verify --target x86_64-linux-gnu` and then `stet deploy docker`, which adds a Dockerfile and out/backup. Ship everything in out/, and give it these settings. `stet doc DEPLOY BACKUPS` has the rest.
- HOST=0.0.0.0 serves other machines, and PORT is 8080 by default. HOSTS lists the names that people call it by, separated by commas, such as notes.example.com or a router's nas.lan or nas.fritz.box. The server refuses any other, apart from an address or a local name such as localhost.
- STET_BEHIND_PROXY=https says that a proxy in front of it handles TLS. With no proxy, as on a local network, set it to `none`. Passwords and cookies then travel unencrypted.
- DATA is the folder that it saves in, which has to be on a disk that lasts. After the first start, set DATA_THERE=1, so that it won't start empty if that disk is missing. Back it up with `out/backup --from FOLDER --to NEW_FOLDER`, and never with cp. Once a task has a schedule, a release from before schedules won't start on that data.
- ADMIN_EMAIL and ADMIN_PASSWORD add an admin. Use an address that's yours, since its mail can reset the password. If no admin can sign in, a new address adds another.
- SMTP is the mail relay's HOST:PORT, and SMTP_LOGIN is user:password@HOST if it needs a login. MAIL_FROM is the sender's address, and SITE_URL is where a mail's links lead.
