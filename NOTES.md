# Notes

## Open questions
None.

## Rules that must always hold
1. Over all the rounds of an intake, no project has more students than its size.
2. Over all the rounds of an intake, no supervisor has more students than their load, over all of their projects.
3. Nobody is placed with someone they left off their list. That goes for students and for supervisors.
4. Nobody has two places, and nobody is displaced from a place that an earlier round gave them.
5. A student misses a higher choice only if it was withdrawn, its supervisor left them off, or the project or the supervisor filled up with students whom the supervisor prefers or who were placed earlier in the intake.
6. The result is the same whatever order the lists arrived in.
7. A student is told what blocked each of their higher choices, and what they're told is true.
8. Students never see a supervisor's ranking, and nobody sees anyone else's list. The only exception is for applicants: a supervisor is shown who listed their own projects, and a coordinator how many, and only once a two-stage round is locked.
9. Only its owner changes a list, a project, a load, a profile or a note. Opening a follow-up copies projects and loads into it, as the last round left them.
10. Only a coordinator lets people take part, and opens, locks or closes a round.
11. Once a round is closed, its lists, projects and placements never change, whatever is done in a follow-up. It's shown with the people who were taking part when it closed, and goes on naming them.
12. Until a round closes, nothing that anyone else is sent depends on the order of a student's list.
13. A locked list never changes, and it's the one that closing uses. Once lists are locked, a project stays what its students listed, apart from its size and whether it's on offer.
14. Only a coordinator sends reminders, and only for an open round.
15. One sending of reminders emails each person once at most, and never someone with nothing to do.
16. Sending reminders changes no list, ranking, date or result.
17. Nothing about reminders tells the coordinator who is on a supervisor's ranking.

## Other rules
Who may see and do what:
- **A visitor** can sign in or create an account, and sees nothing else.
- **Someone who has joined** sees nothing of the school until a coordinator makes them a student or a supervisor.
- **A student** sees the projects, their supervisors and both limits. They rank projects, write a profile and send notes to supervisors. After the round they see their own place, and nobody else's.
- **A supervisor** sees the projects, every student's name, address and profile, and the notes about their own projects. They advertise projects, set their load and keep one ranking of students for all of their projects. After the round they see their own students.
- **A coordinator** invites people, says who is a student or a supervisor, opens, locks and closes rounds, and sends reminders. They see who has made a list, every placement, and how many students got their first choice, their second and so on. A coordinator can be a supervisor too.
- Only its author sees a list, so a coordinator sees none. A supervisor is told who has listed their projects only in a two-stage round. If few were placed, a coordinator can tell from the counts how high someone had listed their own project.

People:
- A pasted list of people is invited in full or not at all. It's refused if it has an address twice, or one that already has an account.
- Inviting someone again before they've accepted sends a new link, and replaces their name and their side.
- Withdrawing an invitation ends its link and frees its address. The name is kept only if they were in a closed round. One that was lost before names were kept stays lost, as "Someone who has left".
- Disabling someone takes them out of the round. If they're enabled, they have to be let in again, and then find their list as they left it.
- A place stands even if its student or its supervisor later stops taking part.
- Someone who changes sides still sees the result that they had in each closed round.
- Someone who no longer takes part doesn't see their result. They see "You're nearly in", and are listed as waiting to be let in.
- Someone who has left is still shown in a closed round, with their address and profile, even to people who joined after it closed.

Rounds:
- One round is open at a time.
- Nobody is placed by hand, and a closed round can't be reopened. The unplaced get a follow-up. Students who have a place sit out every later round.
- A change is for the round that its screen showed. If that has closed, it's refused, even once the next has opened.
- A closed round keeps its projects, its people and their addresses on every screen, whoever joins, leaves or changes sides later. Names and profiles belong to people, so it shows those as they are now.
- A supervisor with no room doesn't owe a ranking. They have no room if their load is 0 or used up, or if they have projects on offer and every one is full. Having no project isn't having no room.
- The date that lists are due is a reminder. They can be changed until a coordinator locks them or closes the round. The date can be moved, but not into the past.

Two-stage rounds:
- Opening any round has a box, "Show supervisors their applicants". It starts unticked, and the choice is final. Ticked, it makes a two-stage round. No other round can be locked, including those that were saved before there was a box.
- Wherever students make their list in one, they're told that each supervisor will see which of that supervisor's projects they listed, but never the order, and that results may hint at it. No screen promises more privacy than that.
- It can't be closed until a coordinator has pressed "Lock students' lists". That warns how many students have no list, and can't be undone. Like closing, it's refused if the title or the date has changed since they looked.
- Locking asks for the date when rankings are due, which replaces the round's date and follows its rules. Everyone can see that lists are locked. Each supervisor with a project on offer gets one email, with a link and no names.
- After the lock, no student can start or change a list, even one who's let in later, and nobody can advertise a project. Notes, profiles, rankings and loads can still be changed, and projects resized, withdrawn and restored.
- An edit of a locked round's project is refused in full if it changes the title, area, method or description. The screen for editing says why, and disables those fields, but for one that was typed in before the lock. A follow-up's copy can be edited until that round is locked.

Applicants, once lists are locked:
- A supervisor's applicants are the round's students who have listed one of that supervisor's projects that's on offer. So they follow withdrawals and restorations, and students who leave or come back. A note doesn't make an applicant. A closed round's are those of its closing.
- The Students screen shows applicants first, by name, each with the projects that they listed, by title. The other students follow under their own heading, with those who sent a note first.
- Earlier rankings are kept, and any student can still be ranked. A ranked student who hasn't applied is marked so.
- A supervisor's home screen says how many of their applicants they've ranked. It ticks "Rank the students" only once they've ranked one, or if they have no applicants or no room.
- A coordinator sees each supervisor's number of applicants, and no names. The numbers follow students who leave, though a coordinator who takes one out can then tell which supervisors they applied to.
- A supervisor with no applicants doesn't owe a ranking.

Reminders:
- While a round is open, its screen has "Send reminders". That emails each of the round's students who hasn't listed any project that's on offer, unless lists are locked, and each supervisor who owes a ranking, unless the round has two stages and isn't locked yet. Students are reminded even while no project is on offer.
- It first names them, and asks to confirm. Who is emailed is decided on confirming, and the screen then says how many were. If there's nobody, it says so. Reminders can be sent again at any time.
- A student whose list has only withdrawn projects is emailed, but isn't named or counted, since that would show what's on it. Whenever there could be one, the screen says so and lets the coordinator send, whether or not there is.
- A supervisor whose ranking has none of the round's students, or after a lock none of their applicants, is emailed just when they would be if they had no ranking. They aren't named or counted either, and the coordinator still sees "Made". Whenever any supervisor has a ranking and would be reminded without it, the screen says that there may be such people, and lets the coordinator send.
- The email gives the round's title and date as they are when it goes out, and says what was missing when the coordinator sent it. It links a student to Projects and a supervisor to Students, and names nobody.
- Reminders are refused with "This site can't send email yet." whenever invitations are, and none goes out later because of that. Locking and closing work without mail.
- Reminders go out at the relay's pace, as results do, and wait for as long as it's down. One is dropped once it can't be acted on: the round has closed, the student's list is locked, or the person has left or changed sides. One that may have gone out already, as in a crash, isn't tried again.

Intakes:
- To open any round but the first, a coordinator chooses "Follow-up" or "New intake". Neither is preselected, and the choice is final. Everyone can see that a round is a follow-up.
- An intake is a round together with the follow-ups that come straight after it. The first round is a new intake, and so is each that was saved before there were follow-ups.
- A new intake starts with no projects, and with loads of 1. A follow-up starts with every project and load as the last round left them, so withdrawn projects stay withdrawn until they're restored. That includes those of a supervisor who was out when it closed. In both, lists and notes start empty.
- Sizes and loads are totals for the intake. Every place from its earlier rounds counts against both, even if the student has left or the project has been renamed or withdrawn.
- A size or a load below the students that it already has is refused, with that number in the message.
- While a follow-up is open, students and supervisors see how many places are left beside each size and load, but not who holds other people's. A full project stays on offer and can be listed.
- Wherever a student chooses or reviews a project in an open follow-up, it says if its supervisor is full, which means that their load is used up. It can still be listed.

Projects:
- A project has 1 to 10 places. A load is 0 to 30 students, and is 1 until the supervisor sets it.
- A project can be withdrawn and restored, but not deleted.
- "Advertise again" offers only projects from earlier intakes that aren't in this one, each as it was last on offer. A project is in this intake if any of its rounds has one of that supervisor's with the same title.
- If a supervisor is disabled or stops taking part, their projects in the open round count as withdrawn. If it closes meanwhile, they stay so.

Lists:
- Each change to a list is saved at once, so there's nothing to submit. A list has no ties.
- A withdrawn project stays on the lists that have it, and is skipped. So is a ranked student who no longer takes part.
- A note has no effect on the matching, and saving a blank one takes it back.

Results:
- A reason is worked out from the placements alone, counting those from earlier in the intake. So a student who was left off a ranking is told that the project or its supervisor was full, if it was. Otherwise they're told that no place was offered, from which they can work out that they were left off.
- A follow-up's results and CSV list its own students. Wherever they show how much of a size or a load is taken, they count the intake up to and including that round.
- If a project and its supervisor both ended up full, a student is told that the project was.
- When a round closes, its students and the supervisors who offered a project get an email. It has a link, and not their result.
