# Reviews

## 2027-01-09, at be25167
One bug, in delivering reminders. I found no wrong place, reason or limit, and no leak beyond those that NOTES.md names.

### What I tried
- **The built server, with an SMTP relay of my own** that was down, hung, deferred mail, refused one address or limited its connections. I also killed and restarted the server while it was sending.
- **Callers:** a visitor and people on the wrong side, a repeated sending (also across a restart), sending and closing at once, and an invitee who tries to join. Also odd names, addresses, titles, dates and round numbers, and the CSV.
- **The page:** double clicks, lost replies, dialogs and forms left open across a lock or into the next round, a pasted class list, and the Round screen on a phone.
- **Size:** 1,000 students who each listed 60 of 400 projects, and 100 supervisors who each ranked 500. Closing took 1.3 s, and after a restart every place agreed with a separate version of the matching.

### Bugs
**1. Reminders take hours if the relay limits how many connections it takes at once.**
- Input: an open round with 200 students who have no list. The relay works, and takes 0.3 s over each mail. But it allows three connections at once, and greets any more with `421 4.3.2 Too many concurrent connections`, as hosted relays do. The coordinator sends reminders.
- Right answer: all 200 arrive in about a minute, since the relay is up and taking mail all the while. Closing the same round, through the same relay, delivered all 200 result emails within 60 s.
- What it did: it told the coordinator that 200 were reminded, and delivered 6. It then left the relay idle, and delivered 6 more every five minutes, so 18 had arrived after 11 minutes. Another run delivered 3 every five minutes. At those rates the last would arrive after about 3 to 5½ hours, and NOTES.md has those that are left dropped if the round is locked or closed meanwhile.
- With 60 students and a limit of five, 15 reminders had arrived after 11 minutes, while all 60 result emails took under 10 s. With no such limit, 200 reminders took under 20 s.

### For the owner to decide
README.md or NOTES.md allows for each of these, or is silent. I saw each one, and each could hurt someone. The names are from the ticket's cases.
1. **A supervisor who will get nobody can go unreminded.** Curie has ranked only Di, and Di is disabled. Curie's home screen counts nobody as ranked, but the coordinator is told that her ranking is made, and she gets no reminder. Ann and Bo, who listed her, go unplaced. It's the same after a lock if she has ranked none of her applicants.
2. **People are reminded when it can't help them,** though the ticket says "never someone with nothing to do". A supervisor with a load of 0, or with no project, is told to rank students. Students are told to list projects while none is on offer. This is NOTES.md's second open question.
3. **A reminder that's held up can be untrue when it arrives.** While the relay was down, Di listed Sea and Bohr ranked Cy. Both were then told that they hadn't.
4. **A crash can lose reminders, and the coordinator isn't told.** I killed the server while a slow relay had yet to accept three of them, and none was tried again.
5. **A student whose only project is withdrawn looks finished to the coordinator.** Bohr withdraws Atoms. Cy is emailed but isn't named, counts as having a list, and goes unplaced. This is NOTES.md's first open question.
6. **A coordinator can find out which supervisors a student applied to.** In a locked round, taking Cy out for a moment drops Bohr's applicants from 2 to 1.
7. **A student can learn that they were left off a ranking.** If Curie ranks only Ann, Bo's reason for missing Polonium is "No offer". Only a student who was left off gets that reason, and SPEC.md says that students never see a ranking.
8. **Someone who hasn't accepted their invitation is reminded to "Sign in",** though they have no password. The email doesn't mention the invitation.
9. **A pasted class list is refused if a no-break space touches an address,** as in text copied from a web page. The message says that it "isn't an email address", and the space can't be seen.

## 2027-01-09, at cca2758
A second review of the same code, which looked where the first didn't. One small bug, again in reminders. I found no wrong place or reason, and no new leak. The bug above still stands, since no code has changed.

### What I tried
- **Starting the server:** on data saved by two earlier releases (6dda1c8 and 07a0ab3) and then running a follow-up, with mail settings missing, with ADMIN_EMAIL set to a member's or an invitee's address, twice on one folder, and with the store cut short, emptied or corrupted. It refused the last two, and started on a shortened store with a warning in its log.
- **The other mail:** 200 invitations through a relay that takes three connections (22 s), full mailboxes among good ones, and accented and mixed-case addresses.
- **The page in Chromium, with a real pointer and keys:** dragging in a scrolled list and while it changed elsewhere, double clicks on rows that move, and leaving while a save was slow or offline. Also drafts across Back, signing out and then Back, someone else signing in after a session ended, a date moved under the lock and close dialogs, searches with accents, and long names on a phone.
- **Size:** 600 students and 320 projects, with every profile and description near its limit. Projects and Students each loaded in under a second. With 300 simulated pages following changes, the slowest save took 0.09 s.
- **Not tried:** `stet deploy docker` and out/backup, whose tools aren't installed here.

### Bugs
**1. The coordinator is told that people were reminded when the server can't send mail at all.**
- Input: the ticket's two-stage round, before the lock. The server is restarted without SITE_URL, or without any mail settings, which README.md allows. The coordinator presses "Send reminders" and confirms.
- Right answer: a refusal or a warning. The ticket has the screen say how many were emailed, and the server has known since it started that it can email nobody. At the same moment, it refuses an invitation with "This site can't send email yet."
- What it did: the dialog said "Each of these people gets an email", and then "Reminded 1 person." Nothing was sent, and only the server's log said so. Di's reminder went out once the server was restarted with its settings. When the round was locked and closed before that, she never got it.

### For the owner to decide
These add to the nine above. NOTES.md allows for each, or is silent, and I saw each one.
1. **Correcting an invitee's address loses their place in every ranking.** Eve is invited as eev@example.com, and Dirac ranks her. The only way to mend that is to withdraw the invitation, which asks for no confirmation, and invite her again. Dirac's ranking then has "Someone who has left". Eve lists Sea and gets "No offer", while Sea stays empty. The coordinator sees Dirac's ranking as "Made", and he isn't reminded.
2. **A student can be placed on a project that they never chose.** After the lock, Bohr edits Atoms into Glaciers, with another area and method. Cy is refused when he tries to take it off his list, and is then "placed on your 1st choice", Glaciers.
3. **A student whose supervisor leaves can never get another place.** Cy is placed with Bohr, who is then disabled. Cy's home screen still shows the place with no warning, and the follow-up refuses him: "You already have a place".
4. **Students can change the names in a closed round's record.** Ann has Radium and Di is unplaced. After closing, they swap names on their Account screens. The coordinator's Placements table, which has no addresses, then says that Di has Radium and Ann is "Not placed". In the CSV, only the address shows the truth.
5. **Sending a supervisor a new link makes them a student, unless the coordinator notices the menu.** There's no "Resend", and the dialog for inviting starts at "Students". Inviting Fermi again like that changed his side, and only said "Sent 1 invitation."
6. **A held-up email about the lock still goes out after the round has closed.** All three supervisors were told to sign in and rank their applicants, along with their result emails. A reminder is dropped in that case.
7. **Searching the Placements table for "Not placed" says "No results",** though rows show those words. A coordinator could take that to mean that everyone has a place.
