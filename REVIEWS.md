# Reviews

## 2027-01-09, at be25167
One bug, in delivering reminders. I found no wrong place, reason or limit, and no leak beyond those that NOTES.md names.

### What I tried
- **The built server, with an SMTP relay of my own** that was down, hung, deferred mail, refused one address or limited its connections. I also killed and restarted the server while it was sending.
- **Callers:** a visitor and people on the wrong side, a repeated sending (also across a restart), sending and closing at once, and an invitee who tries to join. Also odd names, addresses, titles, dates and round numbers, and the CSV.
- **The page:** double clicks, lost replies, dialogs and forms left open across a lock or into the next round, a pasted class list, and the Round screen on a phone.
- **Size:** 1,000 students who each listed 60 of 400 projects, and 100 supervisors who each ranked 500. Closing took 1.3 s, and after a restart every place agreed with a separate version of the matching.

### Bugs
**1. Reminders take hours if the relay limits how many connections it takes at once.**
- Input: an open round with 200 students who have no list. The relay works, and takes 0.3 s over each mail. But it allows three connections at once, and greets any more with `421 4.3.2 Too many concurrent connections`, as hosted relays do. The coordinator sends reminders.
- Right answer: all 200 arrive in about a minute, since the relay is up and taking mail all the while. Closing the same round, through the same relay, delivered all 200 result emails within 60 s.
- What it did: it told the coordinator that 200 were reminded, and delivered 6. It then left the relay idle, and delivered 6 more every five minutes, so 18 had arrived after 11 minutes. Another run delivered 3 every five minutes. At those rates the last would arrive after about 3 to 5½ hours, and NOTES.md has those that are left dropped if the round is locked or closed meanwhile.
- With 60 students and a limit of five, 15 reminders had arrived after 11 minutes, while all 60 result emails took under 10 s. With no such limit, 200 reminders took under 20 s.

### For the owner to decide
README.md or NOTES.md allows for each of these, or is silent. I saw each one, and each could hurt someone. The names are from the ticket's cases.
1. **A supervisor who will get nobody can go unreminded.** Curie has ranked only Di, and Di is disabled. Curie's home screen counts nobody as ranked, but the coordinator is told that her ranking is made, and she gets no reminder. Ann and Bo, who listed her, go unplaced. It's the same after a lock if she has ranked none of her applicants.
2. **People are reminded when it can't help them,** though the ticket says "never someone with nothing to do". A supervisor with a load of 0, or with no project, is told to rank students. Students are told to list projects while none is on offer. This is NOTES.md's second open question.
3. **A reminder that's held up can be untrue when it arrives.** While the relay was down, Di listed Sea and Bohr ranked Cy. Both were then told that they hadn't.
4. **A crash can lose reminders, and the coordinator isn't told.** I killed the server while a slow relay had yet to accept three of them, and none was tried again.
5. **A student whose only project is withdrawn looks finished to the coordinator.** Bohr withdraws Atoms. Cy is emailed but isn't named, counts as having a list, and goes unplaced. This is NOTES.md's first open question.
6. **A coordinator can find out which supervisors a student applied to.** In a locked round, taking Cy out for a moment drops Bohr's applicants from 2 to 1.
7. **A student can learn that they were left off a ranking.** If Curie ranks only Ann, Bo's reason for missing Polonium is "No offer". Only a student who was left off gets that reason, and SPEC.md says that students never see a ranking.
8. **Someone who hasn't accepted their invitation is reminded to "Sign in",** though they have no password. The email doesn't mention the invitation.
9. **A pasted class list is refused if a no-break space touches an address,** as in text copied from a web page. The message says that it "isn't an email address", and the space can't be seen.
