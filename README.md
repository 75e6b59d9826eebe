# Thesis Match

Thesis Match is a web app that assigns thesis places at a graduate school. Supervisors advertise projects, give each a size, and set a load, which is how many students they can take in all. Students list the projects that they want, and supervisors rank the students, each in private. When the coordinator closes the round, the app assigns the places by deferred acceptance: students apply down their lists, and hold a place until someone whom the supervisor prefers displaces them. Each student is then shown their place, and what blocked each of their higher choices.

## Run a small round
You need Stet, and Node 22.15 or later. Start the server from this folder:

    ADMIN_EMAIL=you@example.com ADMIN_PASSWORD=a-long-password stet run

The server saves in the folder data/, and prints its mail in the terminal instead of sending it. You'll play four people in turn, in one browser.

1. **Open a round.** Go to http://127.0.0.1:8080, and sign in with that address and password, which makes you the coordinator. Enter the title `Spring theses` and a date in the future, and press "Open the round".
2. **Invite people.** On the People screen, press "Invite people", choose "Supervisors", and send an invitation to `Curie, curie@example.com`. Then invite these two as "Students":

        Ann, ann@example.com
        Bo, bo@example.com

3. **Advertise and rank, as Curie.** Open the link that the terminal printed for her, without its quotes. Set a password, press "Sign in with it", and sign in. On My projects, advertise `Radium` with 1 place and `Polonium` with 2, in any area and with any method. Set "Students in all" to 2, and press "Save load". On Students, add Ann and then Bo.
4. **Make a list, as Ann.** Use her link in the same way. On Projects, add Radium.
5. **Make a list, as Bo.** Use his link, and add Radium and then Polonium.
6. **Close the round.** Click Bo's name, press "Sign out", and sign in as the coordinator. Press "Close the round", and then "Close and assign places". The table shows that Ann has Radium and Bo has Polonium.
7. **Read the result.** Sign out, and sign in as Bo. His home screen says "You've been placed on your 2nd choice", which is Polonium. Curie ranked Ann above him, so below that, Radium is marked "Project's size", with the reason "Its only place went to another student."

A coordinator can also do these things, and NOTES.md has their rules:
- "Send reminders" emails the people who still have a list or a ranking to make.
- "Show supervisors their applicants" gives a new round two stages. The coordinator locks students' lists before closing it, and each supervisor then sees who listed their projects, but not in what order.
- "Open another round" can start a follow-up, which offers the room that's left to the students who weren't placed. A round and its follow-ups are an intake.

## Before a real round
A coordinator should know these limits:
- A student who has a place can't enter a follow-up, even if their supervisor leaves. A student who misses the lock can't make a list, and has to wait for a follow-up.
- To correct an invitee's address, you have to withdraw the invitation and send another, which drops them from every ranking. Inviting someone again resets their side to the one in the dialog, which starts at "Students".
- A closed round shows names as they are now, and people can change their own. So download the CSV when you close it.
- Searching the Placements table for "Not placed" finds nothing, even if some rows say that.
- Mail that's held up can be out of date when it arrives. A crash can lose a reminder, and you aren't told.
- The reason "No offer" tells a student that the supervisor left them off their ranking.
- By taking a student out of a locked round and watching the numbers of applicants, a coordinator can tell which supervisors that student applied to.

## What's proved
`stet prove` shows that the server keeps these rules, for any input:
- **Closing a round is fair** (src/matching/ and src/promises.stet). It takes no project or supervisor over their limit for the intake, and places nobody with someone they left off their list. A student only misses a higher choice if it isn't on offer, its supervisor left them off, or it or its supervisor is full of students who were preferred or placed earlier. No student could do better under those rules, so the order in which lists arrived makes no difference.
- **The reasons are true.** Each student's saved result has a true reason for each of their higher choices, and the server sends them just that result.
- **Changes are made only by those who may make them** (src/rules.stet). Only its owner changes a list, a note, a profile, a project or a load, though opening a follow-up copies projects and loads. Only a coordinator lets people take part, or opens, locks or closes a round. A locked round's student lists never change, and its projects can only be resized, withdrawn or restored. A closed round's lists, projects and results never change.
- **Lists stay out of other people's replies** (src/secrecy.stet). The exceptions are that a supervisor learns who listed their projects in a locked round, and that a coordinator learns who has made a list, and a locked round's numbers of applicants. The places, the reasons and the counts of first choices and so on also say something about the lists.
- **Applicants and closed rounds show the right people** (src/applicants.stet and src/history.stet). A supervisor's applicants are just the round's students who listed one of their projects on offer. A closed round keeps its people, whoever joins or leaves later.
- **Reminders are queued for just the right people, once each** (src/reminders.stet). Those are the students who could still list a project on offer and haven't, and the supervisors whose ranking is due and could place nobody.

The proofs take Stet's store and sign-in on trust, and say nothing of a call that panics, or of rows that another release saved. They cover an intake's limits one closing or edit at a time. Those about applicants and reminders take the code's word for who is in an open round, what's on offer and how much room is left. Those about secrecy cover the calls that src/secrecy.stet names. They leave out accounts, invitations, the CSV, the mail and a refusal to close, and don't show that the coordinator's report is the same whatever students' reasons were.

Each closing also checks both limits and both lists against the saved rows, and saves nothing if one is broken.

## What's only tested
What the screens, the emails and the CSV say is only tested. So are the delivery of mail, who may see things other than lists, and what happens in a race, a crash or a bad network. It's also only tested that a follow-up gets every project and load, that most valid requests are accepted, and that no student gains by handing in a false list.

Run the tests with `stet test --scripts`, which also needs Chromium and Python 3. Most are scenes, which play the real page against the real server, as src/walkthrough.tests does for the round above. src/secrecy.tests plays each of its scenes twice with a different secret, and compares the replies of every route, though not the mail. test/large_school.py runs 300 students through three rounds on the built server, and compares every place and reason with a matching of its own.

## The code
The server is in src/, the page is in site/, and share/ has what both use. Start at src/state.stet, src/rules.stet and src/access.stet, and read AGENTS.md before you change anything.

The page uses Stet's look, data_table, sortable, dialog, menus, toasts, avatar and icons. It leaves these parts:
- combobox's MultiSelect, for making a list, since people choose by reading descriptions and profiles, and the order matters.
- data_table, for the lists of projects and of students to rank, whose rows are paragraphs and not columns, and for the people to remind, who are a plain list in a dialog.
- panes, since the panel beside those lists doesn't need resizing, and tabs, since each screen has its own address.

## Putting it online
Stet's pages are experimental, and `stet doc KNOWN.pages` lists their known bugs.

For a hosting service, run `stet release --verify --target x86_64-linux-gnu` and then `stet deploy docker`, which adds a Dockerfile and out/backup. Ship everything in out/, and give it these settings. `stet doc DEPLOY BACKUPS` has the rest.
- HOST=0.0.0.0 serves other machines, and PORT is 8080 by default. HOSTS lists the names that people call it by, separated by commas, such as notes.example.com or a router's nas.lan or nas.fritz.box. The server refuses any other, apart from an address or a local name such as localhost.
- STET_BEHIND_PROXY=https says that a proxy in front of it handles TLS. With no proxy, as on a local network, set it to `none`. Passwords and cookies then travel unencrypted.
- DATA is the folder that it saves in, which has to be on a disk that lasts. After the first start, set DATA_THERE=1, so that it won't start empty if that disk is missing. Back it up with `out/backup --from FOLDER --to NEW_FOLDER`, and never with cp.
- ADMIN_EMAIL and ADMIN_PASSWORD add a coordinator. Use an address that's yours, since its mail can reset the password. Any coordinator can demote or disable another. If none can sign in, a new address adds one.
- SMTP is the mail relay's HOST:PORT, and SMTP_LOGIN is user:password@HOST if it needs a login. MAIL_FROM is the sender's address, and SITE_URL is where a mail's links lead. Without them the server starts, but nobody can join, be invited or be reminded.
