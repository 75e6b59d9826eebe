# Notes

## Open questions
- **What is a student told if a supervisor left them off their list?** The brief says that students learn which limit blocked each higher choice, and also that they never see a supervisor's ranking. So the reason is worked out from the placements alone. If the project or its supervisor ended up full, the student is told that, whether or not they were on the list. Otherwise they're told that no place was offered, from which they can work out that they were left off. No true answer avoids that.
- **How private is "privately"?** We took the strictest reading. Only its author sees a list, so the coordinator sees none, and a supervisor isn't told who has listed their projects. A student who wants a supervisor to know can send them a note. The coordinator does see how many students got their first choice, their second and so on, so if few were placed, they can tell how high someone had listed their own project.
- **Should someone who has left still be shown in a closed round?** We say yes, since their place stands. So their address and profile can still be seen in that round, even by students or supervisors who joined after it closed. A student's can until the next round opens.
- **Should someone who no longer takes part still see their own result?** We say no, since that's how a coordinator ends someone's access. So a placed student who is set to "Doesn't take part" sees "You're nearly in", and is listed as waiting to be let in. The alternative is to show them their result until they're disabled.
- **What happens to a student who isn't placed?** The brief doesn't say. Nobody is placed by hand, and a closed round can't be reopened. The coordinator can open another round, which students who have a place sit out.
- **Should a later round count the students whom a supervisor already has?** We say no, since the app can't tell a second chance from next year's round. Supervisors say afresh what they have room for. So one who was full, and advertises a project again and ranks someone, gets another student without having set a load, even on a project that was full.
- **Was any round closed before the app saved who took part?** Such a round goes by who takes part now. If one of its supervisors leaves, their projects are shown as withdrawn, even to the students who got them, and the report drops their load. The places stay. If you have such a round, it needs a roster, which someone would have to confirm.

## Rules that must always hold
1. In a round, no project gets more students than its size.
2. In a round, no supervisor gets more students than their load, over all of their projects.
3. Nobody is placed with someone they left off their list. That goes for students and for supervisors.
4. Nobody has two places.
5. A student misses a higher choice only if it was withdrawn, its supervisor left them off, or the project or the supervisor filled up with students whom the supervisor prefers.
6. The result is the same whatever order the lists arrived in.
7. A student is told what blocked each of their higher choices, and what they're told is true.
8. Students never see a supervisor's ranking, and nobody sees anyone else's list.
9. Only its owner changes a list, a project, a load, a profile or a note.
10. Only a coordinator lets people take part, and opens or closes a round.
11. Once a round is closed, its lists, projects and placements never change, and it's shown with the people who were taking part when it closed.

## Other rules
Who may see and do what:
- **A visitor** can sign in or create an account, and sees nothing else.
- **Someone who has joined** sees nothing of the school until a coordinator makes them a student or a supervisor.
- **A student** sees the projects, their supervisors and both limits. They rank projects, write a profile and send notes to supervisors. After the round they see their own place, and nobody else's.
- **A supervisor** sees the projects, every student's name, address and profile, and the notes about their own projects. They advertise projects, set their load and keep one ranking of students for all of their projects. After the round they see their own students.
- **A coordinator** invites people, says who is a student or a supervisor, and opens and closes rounds. They see who has made a list, every placement, and how many students got their first choice, their second and so on. A coordinator can be a supervisor too.

People:
- A pasted list of people is invited in full or not at all. It's refused if it has an address twice, or one that already has an account.
- Inviting someone again before they've accepted sends a new link, and replaces their name and their side.
- Disabling someone takes them out of the round. If they're enabled, they have to be let in again, and then find their list as they left it.
- A place stands even if its student or its supervisor later stops taking part.
- Someone who changes sides still sees the result that they had in each closed round.

Rounds:
- One round is open at a time.
- A change is for the round that its screen showed. If that has closed, it's refused, even once the next has opened.
- A closed round keeps its projects, its people and their addresses on every screen, whoever joins, leaves or changes sides later. Names and profiles belong to people, so it shows those as they are now.
- The date that lists are due is a reminder. They can be changed until a coordinator closes the round. The date can be moved, but not into the past.

Projects:
- A project has 1 to 10 places. A load is 0 to 30 students, and is 1 until the supervisor sets it.
- A project can be withdrawn and restored, but not deleted.
- If a supervisor is disabled or stops taking part, their projects in the open round count as withdrawn. If it closes meanwhile, they stay so.

Lists:
- Each change to a list is saved at once, so there's nothing to submit. A list has no ties.
- A withdrawn project stays on the lists that have it, and is skipped. So is a ranked student who no longer takes part.
- A note has no effect on the matching, and saving a blank one takes it back.

Results:
- If a project and its supervisor both ended up full, a student is told that the project was.
- When a round closes, its students and the supervisors who offered a project get an email. It has a link, and not their result.
