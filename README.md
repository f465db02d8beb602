# Lent While I Am Away

This is a web app for a team whose work has to go on while people are away. Each person enters their tasks, their time away, and a deputy for each absence. While they're away, their deputy holds their tasks, and if the deputy is away too, the work follows the deputy's own choice onward. When the owner returns, the unfinished work is back on their list, with the notes from whoever held it.

- **Today** shows what you hold, whom you're covering, and what's coming to you.
- **Time away** shows the team's timeline. As you enter an absence, it shows where the work would go.
- **Tasks** lists all the tasks that you may see, open or finished.
- **Uncovered** shows managers the tasks that nobody will be there to hold, and lets them close each gap.
- **People** is where managers invite and disable people, and set the team's time zone. An admin is a manager who can also give roles, and can demote or disable another admin.

A task can repeat every so many weeks or months. Finishing it makes the next one, which shows how things went "Last time" to whoever may see that earlier task. A deputy or a new owner often may not, so what every deputy should know goes in the task's instructions.

## Trying it
In this example you're Ann, and you lend a task to Bo and get it back. Start the server from the project's folder. It saves in data/, and prints its mail in place of sending it.

    ADMIN_EMAIL=ann@example.com ADMIN_PASSWORD=a-long-password stet run

1. **Sign in.** Open http://127.0.0.1:8080, and sign in with that address and password. You start out as "Admin", so press that name in the menu, change it to Ann, and press "Save name".
2. **Invite Bo.** On People, press "Invite someone", enter Bo and bo@example.com, and press "Invite". The server prints his invitation. Open its link in a private window, so that you stay signed in as Ann in the first. Choose a password such as another-long-password, press "Set password" and "Sign in with it", and sign in as bo@example.com.
3. **Add a task.** As Ann, press "New task" on Today. Call it Payroll, make it due next week, and press "Add task".
4. **Go away.** On Time away, press "Plan time away". For the first day, enter the date that Today shows, which goes by UTC until you set a time zone. Make the last day the one after, choose Bo as deputy, and press "Save".
5. **Leave a note.** Bo's Today now has Payroll under "Covering for Ann". As Bo, open it, type "The bank file is ready", and press "Add note".
6. **Come back.** As Ann, press "I'm back" on Today, and then "End it". Payroll is under "Your own tasks" again, and Bo's note is above it, under "News about your tasks". If you wait for the absence to end instead, the task comes back by itself.

## Limits
- A name that someone else has is refused, whatever its case or extra spaces. So that this holds in Turkish too, i, I, ı and İ count as one letter. Letters that only look alike aren't caught, so "Maya" with a Cyrillic "а", or with an invisible character in it, counts as another name.
- Tasks and notes have no quota, since colleagues are invited and can be disabled. But beyond some 57,000 unread notes, "I've caught up" is refused as too large, until the tasks that have them are deleted. A finished task in the news counts as two notes.
- One person can plan up to 366 absences, and a search can have up to 200 characters.
- If "Add note" fails, and the task already has a note with the very same text, "Mark finished" takes that for the typed note and adds none.

## What's proved
Stet's prover has shown that the server keeps these for every input.
- **The holder.** On today or any later date, a task's holder is the first present person along its deputy chain, and it's uncovered only at a loop or a dead end. Work never lands on someone who is away, has left or hasn't joined.
- **Who can read a task.** Its owner and the managers can. While it's open, so can whoever holds the owner's work today or is due to later. Once it's finished, so can its finisher, on a day when they hold that work. No query can read its wording or its notes without passing that check.
- **Who can change a task.** Only today's holder or a manager can finish it, in their own name, and they always can if it's open and their screen is up to date. Only they or its owner can reopen it or write on it, and once it's finished a deputy can only if they finished it. Only its owner or a manager can add, edit or delete it, apart from the next task that a finish makes, and only a manager can reassign it. Nobody whom these rules allow is refused permission on a saved task, except to reopen one that's open, or to finish, edit or reassign one that's finished.
- **Time away.** Only a manager can change someone else's absences, or the time zone. Nobody has two absences on one day, and each new one has to pass the limit of 366. Once "I'm back" is accepted, none of that unbroken time away is left from today on, its past days are kept, and no other absence has changed.
- **The lists.** Today has just your own open tasks, and those of the people whose work you hold today. On Uncovered, "Falling due with nobody present" has just the open tasks that nobody holds when they're due, or today if they're overdue. "With nobody today" has just the other open tasks that nobody holds today. "Later dates with nobody present" has just those that will come round with nobody present from today through 366 days after, each with its first such date.
- **Notes.** A note has its true writer and time, is never edited, and stays for as long as its task does. A finish adds just the note that's sent with it, once. An owner who is present is sent every note that others have written on their tasks since they last caught up, and can't catch up on one that wasn't on their screen.
- **Tasks that repeat.** Finishing one makes just one next task, with the same owner, title, instructions and schedule, on the schedule's next date if it has one. So finishing never skips or doubles a date, though changing a schedule can. An edit keeps the schedule's place unless it stops it or starts it afresh. A reopened task doesn't repeat. "Last time" is about the very task whose finish made this one, as it is now, and you're sent it just if that still exists and you can read it.
- **Names.** No rename or invitation gives someone a name that anyone else has, unless it was already theirs.

The proofs rely on Stet's store and its sign-in, and say nothing of a call that panics. They take today's date as given, and go by a person's saved row for whether they've joined or left. They end at the server's reply, and don't cover a list's order, that nothing is in it twice, or the rest of what a row shows. "Since they last caught up" goes by the order of the store's ids, or by the clock for someone who last did so under an early release.

A few rules aren't proved, but are checked on every change, which isn't saved if it breaks one. Nobody is their own deputy, no absence ends before it starts, a deleted task leaves no notes, a finished task has no schedule, and a new note or finish has a later id than its owner's last catch-up. Nobody who owns a task is removed, which the proofs of Uncovered and of the next task rely on.

## What's only tested
- Everything on the page is only tested, including that "Mark finished" sends what's in the box, and the warning on leaving before a change is saved.
- So is what the proofs start from: working out today's date, keeping a person's row in step with their account, counting their planned absences, and which spellings are the same name.
- So is the rest of what the server sends, such as "Coming to you", the Tasks screen, the notes and later dates on a task's screen, the finishes in the news, and each count, chain, name and order. src/model.tests compares most of these with a plain model, on generated steps.
- So is the rest of what a change does: that it saves what was asked for, is accepted when it should be, and is refused if it's invalid or comes from a screen that's out of date.
- So is the rest of who may see and do what: that no count or refusal gives a hidden task away, that visitors see nothing, and that only managers see Uncovered and email addresses, or invite and disable people.
- So are accounts, people acting at once, lost replies, crashes and speed. The scripts in test/ time the server for 60 people with 480 absences and either 5,000 tasks or 1,000 weekly ones, and for one owner with 366 absences and 5,000 tasks.

These commands check all of it. The second needs Node 22.15 or later, Python 3 and Chromium.

    stet prove --thorough
    stet test --thorough --scripts

## Reading the code
NOTES.md has the rules, and what was decided where SPEC.md is silent. AGENTS.md says where things are. Start with share/roster.stet, which follows a chain for both the server and the page. `stet run --watch` serves the app at http://127.0.0.1:8081, and takes each edit as you make it.

The page uses Stet's look, data table, dialogs, toasts, tabs, menus, tooltips, combobox, avatars and icons. A form's dialog is an AlertDialog with an ordinary dialog's role, since a click outside would close a Dialog. The timeline isn't a data table, since its bars span columns. Colleagues are picked with a plain select and not the combobox, since a team is short enough to scroll through.

## Putting it online
Stet's pages are experimental, and `stet doc KNOWN.pages` lists their known bugs.

For a hosting service, run `stet release --verify --target x86_64-linux-gnu` and then `stet deploy docker`, which adds a Dockerfile and out/backup. Ship everything in out/, and give it these settings. `stet doc DEPLOY BACKUPS` has the rest.
- HOST=0.0.0.0 serves other machines, and PORT is 8080 by default. HOSTS lists the names that people call it by, separated by commas, such as notes.example.com or a router's nas.lan or nas.fritz.box. The server refuses any other, apart from an address or a local name such as localhost.
- STET_BEHIND_PROXY=https says that a proxy in front of it handles TLS. With no proxy, as on a local network, set it to `none`. Passwords and cookies then travel unencrypted.
- DATA is the folder that it saves in, which has to be on a disk that lasts. After the first start, set DATA_THERE=1, so that it won't start empty if that disk is missing. Back it up with `out/backup --from FOLDER --to NEW_FOLDER`, and never with cp. Once a task has a schedule, a release from before schedules won't start on that data.
- ADMIN_EMAIL and ADMIN_PASSWORD add an admin. Without them the server still starts, and its page says how to add one. Use an address that's yours, since its mail can reset the password. If no admin can sign in, a new address adds another.
- SMTP is the mail relay's HOST:PORT, and SMTP_LOGIN is user:password@HOST if it needs a login. MAIL_FROM is the sender's address, and SITE_URL is where a mail's links lead. With SMTP=log, the server prints its mail instead.
