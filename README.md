# Thesis Match

A web app that assigns thesis places at a graduate school. Supervisors advertise projects and say how many students they can take in all. Students rank projects, and supervisors rank students, each in private. When the coordinator closes the round, deferred acceptance assigns the places, and each student is told what blocked their higher choices. The unplaced can get a follow-up, which gives out the room that's left. A round and its follow-ups are an intake. In a two-stage round, the coordinator first locks students' lists, and each supervisor then sees who has listed their projects, but not in what order. While a round is open, the coordinator can email reminders to those who still owe a list or a ranking. NOTES.md has the rules, and any open question.

    ADMIN_EMAIL=you@example.com ADMIN_PASSWORD=a-long-password stet run --watch

Open http://127.0.0.1:8081 and sign in with those, as the coordinator. Open a round, and invite people on the People screen. `stet run` prints the mail that it would send, with each person's link. It needs Node 22.15 or later, and the tests also need Chromium and Python 3.

## What's proved
The proofs are about the server. What the screens and the emails say is only tested.

`stet prove` shows these of the matching (src/matching/), for any lists and limits:
- No project gets more students than its size, and no supervisor gets more than their load.
- A student only gets a project that they listed, and whose supervisor ranked them.
- A student only misses a higher choice if it isn't on offer, its supervisor left them off, or it or its supervisor is full of students whom that supervisor prefers.
- No student would do better in any other matching that keeps those three rules. So the result is the same whatever order the lists arrived in.
- The reason for each missed choice is true, and comes from the places and limits alone. So a student who was left off a ranking is told of a limit if one was reached. If none was, they can tell that they were left off.
- The matching always ends.

It shows these of closing a round, whichever mutation does it (src/fair_closing.stet and src/promises.stet):
- The matching is given the saved list of every student who takes part and has no place yet, every project on offer, and those supervisors' saved rankings. Each size and load that it's given is the saved one, less the places from the intake's earlier rounds.
- Just its places are saved, along with the counts of first choices and so on. Every student in the round gets a reason for each higher choice, in their list's order.
- So in the saved rows, closing takes no project or supervisor over its limit for the intake, places nobody against either list, and gives no project to someone whom its supervisor ranked below a student who missed it. Each reason is true of the intake's saved places.

A coordinator's request to close an open round is only refused if it has two stages and isn't locked yet, or if its title, date or stage has changed since they looked.

It shows these of every mutation (src/rules.stet):
- Only a coordinator lets people take part, sets someone else's name, or opens, changes, locks or closes a round. A new round takes the next number, once the last has closed. It starts an intake or joins the last round's, and stays in it.
- Only its owner changes a list, a note, a project, a load or a profile. The exception is opening a follow-up, which can only add copies of the last round's projects and loads, each project linked to its earlier versions. That link never changes.
- Whether a round has two stages never changes. Only a two-stage round is locked, it stays locked, and it isn't closed until it has been.
- Once a round is locked, no student's list in it is started, changed or removed, and no project is added. So the locked lists are the ones that closing is given. Its projects change only in their sizes and whether they're withdrawn.
- No size or load is changed to less than the students that it already has.
- Nobody who was in a closed round loses their name.
- Results, and the roster of who took part, are saved only as their round closes. After that they never change, and nor do that round's lists, notes, projects or loads.

It shows these of what people do and see:
- An accepted change to a list is saved as it was asked for, in the round that it names, and leaves the other entries in their order.
- A student's result has just their saved place and reasons.
- Someone who was in a closed round is still shown their result if they change sides.
- A supervisor's applicants are just the round's students who listed one of their projects on offer, each with just those projects. The coordinator's count is the number of those students. There are no applicants or counts unless the round is locked (src/applicants.stet).
- A closed round's people, its applicants, and which of its projects are shown as on offer, are those of its closing, whoever takes part later (src/history.stet).

It shows these of sending reminders (src/reminders.stet and src/owing.stet):
- A coordinator can send them whenever the round is open and the mail settings pass the check that invitations get, and at no other time. Nothing else sends them.
- A sending picks each of the round's students who has listed no project on offer, unless lists are locked. It picks each supervisor whose ranking is due, and who has ranked none of the round's students, or after a lock none of their applicants. It picks nobody else, and nobody twice. That each of them then gets one email is only tested.
- A ranking is due from just the supervisors who have room, in any kind of round. With two stages it's only due after the lock, and from those who have applicants. Working out how many places a follow-up has left is only tested here.
- A supervisor who is picked would have got nobody if the round had closed instead (src/promises.stet).
- The people to name to the coordinator are those same people, apart from those who have a list or a ranking. The coordinator is told that there may be other supervisors just when one whose ranking is due has made one. Showing all this is only tested. The reply to a sending is what a preview would show at that moment.
- Sending changes no list, ranking, date, result or anything else of the school's.

It shows that lists are secret (src/secrecy.stet), apart from a locked round's applicants:
- What a student's or a supervisor's queries and mutations send back, including a refusal, doesn't depend on anyone else's list or reasons. None copies a list to another table. The exception is that a supervisor's ranking and home screen depend on who has listed each of their projects on offer in a locked round.
- A coordinator's progress, report, list of rounds and replies about reminders depend on who has made a list, and on each supervisor's number of applicants in a locked round, and on nothing else that's in a list. Their other mutations' replies don't depend on anyone else's list. But by taking a student out of a locked round and watching those numbers, a coordinator can tell which supervisors that student applied to.
- Applicants and their numbers don't depend on the order of a list, or on any list in a round that isn't locked. So until a round closes, the order of a student's list shows in nobody else's reply. A student is sent neither, unless they're a coordinator or have been a supervisor.
- Closing turns the lists into places, counts and reasons, and saves nothing else of them. Given the same places, a student's reasons are the same whatever anyone else's list was. The places and the coordinator's counts do say something about the lists, as NOTES.md explains.

Lists and reasons are saved as private rows. The compiler checks that only closing a round, the rules, two functions in src/reminders.stet, two in src/applicants.stet and two in src/access.stet can open one. The last two are proved to open only the row of the student or supervisor that they're given.

### Where the proofs stop
- An intake's limits are proved of each closing and each edit, and not as one claim about a whole run of rounds. That a follow-up gets every project and load is only tested. So is the count of earlier students that an edit is held to, which the rule shares with the code.
- They take Stet's store and sign-in on trust, and say nothing of a call that panics or of how long one takes. The rules are about this release's changes, and not about rows that are already saved.
- The proofs about applicants and reminders take the code's word for who is in a round, and for which projects are on offer. Both are proved for a closed round, and only tested for an open one. The proofs about the coordinator's queries also assume that their count of applicants can be worked out.
- That only a coordinator can send reminders rests on Stet's sign-in. It isn't proved that a reminder can help: students are reminded while no project is on offer, and so is a supervisor who has no project yet.
- The proofs of secrecy cover the exports that src/secrecy.stet names, so a new one has to be added there. They leave out the list of people, invitations, the wording of a refusal to close, the CSV, the mail and the record of which reminders are on their way, and joining, signing in and passwords. Nor do they show that the coordinator's report is the same whatever students' reasons were.

## What's checked at run time
Each closing also checks both limits, over the whole intake, and both lists against all of the saved rows, and saves nothing if one is broken.

## What's only tested
- That the routes which those proofs leave out give away no list, and that a note or an address is private. src/secrecy.tests plays each scene twice with a different secret, and finds new routes by itself. It doesn't compare mail.
- Who may see everything else, and that valid requests other than closing and reminding are accepted.
- That a supervisor's result and the coordinator's report show the saved places, and that the rest of a closed round's screens stay the same as people come and go (src/history.tests).
- That a screen which is out of date can't change the next round, and that a pasted list is invited in full or not at all.
- That the coordinator's choice of a follow-up or a new intake is the one that's saved, the places that are shown as left or taken, who owes a ranking, and what can be advertised again (src/follow_ups.tests).
- That the box's choice is the one that's saved, the lock's date and warning, what students are told about privacy, what can still be changed after the lock, and what the screen for editing then says (src/two_stages.tests).
- How applicants are shown, sorted and marked, how many of them a supervisor has ranked, when that step is ticked, and that one with none owes no ranking (src/applicants.tests). That a full supervisor is said to be (src/follow_ups.tests).
- What a reminder says, when the screen says that there may be other students, and that a queued reminder arrives once at most, waits for a relay that's down, and is dropped once it can't be acted on (src/reminders.tests). That reminders keep up with results through a relay that limits or defers mail (src/relay.tests). Which mail settings count as wrong, and that locking and closing work without them (src/account_mail.tests).
- That no student gains by handing in a false list.
- The page and its wording, the progress counts, the CSV and the mail, and what happens in a race, a crash or a bad network.

The matching is also compared with a search of every possible matching. src/intakes.tests compares random runs of rounds with a model. test/large_school.py runs 300 students through a round, a follow-up and a new intake on the built server, and compares every applicant, reminder, place and reason with a version of its own. Run the tests with `stet test --scripts`.

## The code
src/ is the server. Start at state.stet, rules.stet and access.stet. fair_closing.stet, applications.stet, owing.stet, promises.stet, history.stet and secrecy.stet are only for proofs. Each other file there serves a screen or two in site/src/, and share/ has what both sides use. After changing a saved type, run `stet accept`.

The page uses Stet's look, data_table, sortable, dialog, menus, toasts, avatar and icons. It leaves these parts:
- combobox's MultiSelect, for making a list, since people choose by reading descriptions and profiles, and the order matters.
- data_table, for the lists of projects and of students to rank, whose rows are paragraphs and not columns, and for the people to remind, who are a plain list in a dialog.
- panes, since the panel beside those lists doesn't need resizing, and tabs, since each screen has its own address.

## Putting it online
Stet's pages are experimental, and `stet doc KNOWN.pages` lists their known bugs.

For a hosting service, run `stet release --verify --target x86_64-linux-gnu` and then `stet deploy docker`, which adds a Dockerfile and out/backup. Ship everything in out/, and give it these settings. `stet doc DEPLOY BACKUPS` has the rest.
- HOST=0.0.0.0 serves other machines, and PORT is 8080 by default. HOSTS lists the names that people call it by, separated by commas, such as notes.example.com or a router's nas.lan or nas.fritz.box. The server refuses any other, apart from an address or a local name such as localhost.
- STET_BEHIND_PROXY=https says that a proxy in front of it handles TLS. With no proxy, as on a local network, set it to `none`. Passwords and cookies then travel unencrypted.
- DATA is the folder that it saves in, which has to be on a disk that lasts. After the first start, set DATA_THERE=1, so that it won't start empty if that disk is missing. Back it up with `out/backup --from FOLDER --to NEW_FOLDER`, and never with cp.
- ADMIN_EMAIL and ADMIN_PASSWORD add a coordinator. Use an address that's yours, since its mail can reset the password. Any coordinator can demote or disable another. If none can sign in, a new address adds one.
- SMTP is the mail relay's HOST:PORT, and SMTP_LOGIN is user:password@HOST if it needs a login. MAIL_FROM is the sender's address, and SITE_URL is where a mail's links lead. Without them the server starts, but nobody can join, be invited or be reminded.
