# Thesis Match

A web app that assigns thesis places at a graduate school. Supervisors advertise projects and say how many students they can take in all. Students rank projects, and supervisors rank students, each in private. When the coordinator closes the round, deferred acceptance assigns the places, and each student is told what blocked their higher choices. NOTES.md has the rules, and the questions that the brief left open.

    ADMIN_EMAIL=you@example.com ADMIN_PASSWORD=a-long-password stet run --watch

Open http://127.0.0.1:8081 and sign in with those, as the coordinator. Open a round, and invite people on the People screen. `stet run` prints the mail that it would send, with each person's link. It needs Node 22.15 or later, and the tests also need Chromium and Python 3.

## What's proved
`stet prove` shows these of the matching (src/matching/), for any lists and limits:
- No project gets more students than its size, and no supervisor gets more than their load.
- A student only gets a project that they listed, and whose supervisor ranked them.
- A student only misses a higher choice if it isn't on offer, its supervisor left them off, or it or its supervisor is full of students whom that supervisor prefers.
- No student would do better in any other matching that keeps those three rules. So the result is the same whatever order the lists arrived in.
- The reason for each missed choice is true. Given the same places and limits, it's the same whatever the rankings were.
- The matching always ends.

It shows these of every mutation (src/rules.stet):
- Only a coordinator lets people take part, or opens, changes or closes a round.
- Only its owner changes a list, a note, a project, a load or a profile.
- Results are saved only as their round closes. After that they never change, and nor do that round's lists, notes, projects or loads.

Lists are saved as private rows. The compiler checks that only closing a round, the rules, and two functions in src/access.stet can open one. Those two are proved to open only the row of the student or supervisor that they're given.

## What's only tested
- Gathering the saved lists for the matching, and saving its answer (src/closing.stet). Each closing also checks both limits and both lists against the saved rows, and saves nothing if one is broken.
- That no reply gives away someone else's list, beyond what the placements show (src/secrecy.tests), and who may see everything else.
- That no student gains by handing in a false list.
- The page and its wording, the counts, the CSV and the mail, and what happens in a race, a crash or a bad network.

The matching is also compared with a search of every possible matching, and test/large_school.py runs a round of 300 students through the built server. Run the tests with `stet test --scripts`.

## The code
src/ is the server. Start at state.stet, rules.stet and access.stet. Each other file there serves a screen or two in site/src/, and share/ has what both sides use. After changing a saved type, run `stet accept`.

The page uses Stet's look, data_table, sortable, dialog, menus, toasts, avatar and icons. It leaves these parts:
- combobox's MultiSelect, for making a list, since people choose by reading descriptions and profiles, and the order matters.
- data_table, for the lists of projects and of students to rank, whose rows are paragraphs and not columns.
- panes, since the panel beside those lists doesn't need resizing, and tabs, since each screen has its own address.

## Putting it online
Stet's pages are experimental, and `stet doc KNOWN.pages` lists their known bugs.

For a hosting service, run `stet release --verify --target x86_64-linux-gnu` and then `stet deploy docker`, which adds a Dockerfile and out/backup. Ship everything in out/, and give it these settings. `stet doc DEPLOY BACKUPS` has the rest.
- HOST=0.0.0.0 serves other machines, and PORT is 8080 by default. HOSTS lists the names that people call it by, separated by commas, such as notes.example.com or a router's nas.lan or nas.fritz.box. The server refuses any other, apart from an address or a local name such as localhost.
- STET_BEHIND_PROXY=https says that a proxy in front of it handles TLS. With no proxy, as on a local network, set it to `none`. Passwords and cookies then travel unencrypted.
- DATA is the folder that it saves in, which has to be on a disk that lasts. After the first start, set DATA_THERE=1, so that it won't start empty if that disk is missing. Back it up with `out/backup --from FOLDER --to NEW_FOLDER`, and never with cp.
- ADMIN_EMAIL and ADMIN_PASSWORD add a coordinator. Use an address that's yours, since its mail can reset the password. Any coordinator can demote or disable another. If none can sign in, a new address adds one.
- SMTP is the mail relay's HOST:PORT, and SMTP_LOGIN is user:password@HOST if it needs a login. MAIL_FROM is the sender's address, and SITE_URL is where a mail's links lead. Without them the server starts, but nobody can join or be invited.
