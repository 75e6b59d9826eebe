# Notes

## Rules that must always hold
1. Sizes and loads are totals for an intake. Over all of its rounds, no project has more students than its size, and no supervisor has more than their load.
2. Nobody is placed with someone they left off their list. Nobody has two places, or is displaced from one that an earlier round gave them. The result is the same whatever order the lists arrived in.
3. A student misses a higher choice only if it was withdrawn, its supervisor left them off, or the project or the supervisor filled up with students whom the supervisor prefers or who were placed earlier in the intake. They're told what blocked each, and what they're told is true.
4. Only its author sees a list or a ranking. Until a round closes, nothing that anyone else is sent depends on the order of a student's list, and nothing about reminders ever tells the coordinator what's on a list or a ranking. The only exception is for applicants: once a two-stage round is locked, a supervisor is shown who listed their own projects, and a coordinator how many.
5. Only its owner changes a list, a project, a load, a profile or a note, though opening a follow-up copies projects and loads.
6. Only a coordinator lets people take part, opens, locks or closes a round, and sends reminders.
7. Once a round is locked, no student's list is started or changed, even by someone who's let in later, and closing uses the locked lists. No project is added, and each stays what its students listed, apart from its size and whether it's on offer.
8. Once a round is closed, its lists, projects and placements never change. Every screen shows it with the people who were taking part when it closed, and their addresses, and goes on naming them.
9. Reminders are only sent for an open round, and change no list, ranking, date or result. One sending emails each person once at most, and never someone with nothing to do.

## Other rules
Who may see and do what:
- **A visitor** can sign in or create an account. They see nothing of the school until a coordinator makes them a student or a supervisor.
- **A student** sees the projects, their supervisors and both limits. They write a profile, and send notes to supervisors. After the round they see their own place, and nobody else's.
- **A supervisor** sees the projects, every student's name, address and profile, and the notes about their own projects. They keep one ranking for all of their projects. After the round they see their own students.
- **A coordinator** sees who has made a list, every placement, and how many students got their first choice, their second and so on. If few were placed, those counts can show how high someone had listed their project. A coordinator can be a supervisor too.

People:
- A pasted list of people is invited in full or not at all. It's refused if it has an address twice, or one that already has an account.
- Inviting someone again before they've accepted sends a new link, and replaces their name. Withdrawing an invitation ends its link and frees its address.
- Disabling someone takes them out of the round. If they're enabled, they have to be let in again, and then find their list as they left it.
- A place stands even if its student or its supervisor later stops taking part.
- Someone who changes sides still sees their result in each closed round. Someone who no longer takes part doesn't. They see "You're nearly in", and are listed as waiting to be let in.
- A closed round shows the address and current profile of someone who has left, even to people who joined after it closed.

Rounds:
- One round is open at a time. Nobody is placed by hand, and students who have a place sit out every later round.
- A change is for the round that its screen showed. If that has closed, it's refused, even once the next has opened.
- A round's date is only a reminder, and locks nothing. It can be moved, but not into the past.
- Locking and closing are refused if the title or the date has changed since the coordinator looked.

Projects and lists:
- A project has 1 to 10 places. A load is 0 to 30 students, and is 1 until the supervisor sets it.
- A project can be withdrawn and restored, but not deleted. If its supervisor stops taking part, it counts as withdrawn in the open round, and stays so if that closes meanwhile.
- Each change to a list is saved at once, so there's nothing to submit. A list has no ties.
- A withdrawn project stays on the lists that have it, and is skipped. So is a ranked student who no longer takes part.
- A note has no effect on the matching, and saving a blank one takes it back.

Two-stage rounds:
- The box for two stages starts unticked, and the choice is final. Only such a round can be locked, and it can't be closed until it has been.
- Wherever students make their list in one, they're told that each supervisor will see which of that supervisor's projects they listed, but never the order, and that results may hint at it. No screen promises more privacy than that.
- Locking warns how many students have no list, and can't be undone. It asks when rankings are due, which becomes the round's date. Everyone can see that lists are locked. Each supervisor with a project on offer gets one email, with a link and no names.
- An edit that rewrites a locked round's project is refused in full. The screen for editing says why, and disables the title, area, method and description, but for one that was typed in before the lock. A follow-up's copy can be edited until its own round is locked.
- A supervisor's applicants are the round's students who have listed one of that supervisor's projects on offer. So they follow withdrawals and restorations, and students who leave or come back, until the round closes.
- The Students screen shows applicants first, by name, each with the projects that they listed, by title. The other students follow, with those who sent a note first. A ranked student who hasn't applied is marked so.
- After the lock, a supervisor's home screen counts only the applicants that they've ranked. It ticks "Rank the students" once they've ranked one, or if no ranking is due.

Reminders:
- A ranking is due from each supervisor who has room. With two stages it's only due after the lock, and from those who have applicants. A supervisor has no room if their load is 0 or used up, or if they have projects on offer and every one is full.
- A supervisor is reminded if their ranking is due, and has none of the round's students, or after a lock none of their applicants. A student is reminded if lists aren't locked and theirs has no project on offer, even while none is.
- The coordinator is shown the names and the number of only those who have no list or ranking at all. The others are emailed too, but still count as having made one. Whenever there could be such people, the screen says so and lets the coordinator send, whether or not there are.
- Who is emailed is decided on confirming. If there's nobody, the screen says so. Reminders can be sent again at any time.
- The email gives the round's title and date as they are when it goes out, and what was missing when the coordinator sent it. It links a student to Projects and a supervisor to Students, and names nobody.
- Reminders are refused with "This site can't send email yet." whenever invitations are, and don't then go out later.
- Reminders go out at the relay's pace, and wait for as long as it's down. One is dropped once it can't be acted on: the round has closed, the student's list is locked, or the person has left or changed sides. One that may have gone out already isn't tried again.

Intakes:
- To open any round but the first, a coordinator chooses "Follow-up" or "New intake". Neither is preselected, and the choice is final. Everyone can see that a round is a follow-up.
- A new intake starts with no projects, and with loads of 1. A follow-up starts with every project and load as the last round left them, even those of a supervisor who was out, and withdrawn projects stay withdrawn. In both, lists and notes start empty.
- An earlier place counts against both limits even if the student has left, or the project has been renamed or withdrawn. A size or a load below the students that it already has is refused, with that number in the message.
- While a follow-up is open, students and supervisors see how many places are left beside each size and load, but not who holds other people's. Wherever a student chooses or reviews a project, it says if its supervisor's load is used up. A project can be listed even if it or its supervisor is full.
- "Advertise again" offers only projects from earlier intakes that aren't in this one, each as it was last on offer. A project is in this intake if any of its rounds has one of that supervisor's with the same title.

Results:
- A reason is worked out from the intake's placements alone. So a student who was left off a ranking is told that the project or its supervisor was full, if it was, and otherwise gets "No offer". If both were full, a student is told that the project was.
- A follow-up's results and CSV list its own students. Wherever they show how much of a size or a load is taken, they count the intake up to and including that round.
- When a round closes, its students and the supervisors who offered a project get an email. It has a link, and not their result.
