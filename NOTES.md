# Notes

## Open questions
None.

## Rules that must always hold

| Who | May see | May do |
|-|-|-|
| A visitor | Nothing | Accept an invitation, sign in, and reset a password |
| A colleague | When each announced pause is, its message, and whether it was called off | Nothing else |
| A team's lead | That, and every team's points, the rankings, and what each announcement was based on, with the limits that it recorded | Spread their own team's points |
| An operations manager | The same as a lead, and each week's saved limits | Save and clear a week's limits, announce a pause, and call one off |
| An admin | The same as a lead, and everyone's email address | Invite people, give roles and disable accounts |

1. Every team that has rated a week has spent exactly 1,000 points on it, and each hour with points has a reason.
2. Only a team's own lead changes its points. A manager or an admin can't.
3. An hour that has begun keeps its points, even if they were carried over, so nobody spends them twice.
4. The ranking has every unbroken window of the chosen length that hasn't begun, once each.
5. Windows are ranked by the highest total that any one team suffers, then by the total across teams, then by earliest start.
6. Only an operations manager announces a pause or calls one off.
7. An announcement is refused if any of the week's points, or its limits, changed after its ranking was loaded. That includes points that are carried over into the week.
8. Nobody announces a pause that has already begun.
9. A week has only one pause ahead at a time.
10. An announcement is never rewritten or removed. It can be called off, once, until it ends.
11. A colleague can't find out any team's points or reasons. They show when agents hold the most cash.
12. An announcement's figures are those of its window, by the points that counted and the limits that were saved at the time.
13. An announcement of any window but the best that fits gives a reason of its own. So unless it does, no window that fitted was easier on its worst-hit team. A window fits if it hasn't begun, and meets every limit that its week has.
14. Nobody gets an account unless an admin invited them, or the server's settings made them an admin.
15. Mail about a pause goes only to a lead who has accepted their invitation, and isn't disabled.
16. Every announcement and call-off records who really made it and when, and every call-off has a reason.
17. No pause is announced outside its week's limits as they stand at that moment.
18. Only a manager changes a week's limits, or sees them before an announcement records them.
19. A change to a week's limits is refused if they changed after its form was loaded.
20. A team counts with its own points for a week if it has any, or else with its own for the week before, which are then carried over, or else with none.
21. An announcement's record says truly which teams' points were carried over when it was made.
22. Mail that a lead is due is never given up before its pause's window ends, and never sent afterwards.
23. Nobody can get points, reasons or limits from a browser after its user signs out, or after their session has expired and someone else has signed in there.
24. Every time that's shown is Nairobi time, wherever the reader is.

## Other rules that a user would notice
- A week runs from Monday 00:00 to Sunday 24:00, Nairobi time. The app opens on next week, and what's left of this week can be used too. A pause can't run from a Sunday into the next Monday.
- Two pauses can join up over Sunday midnight, one in each week. Each is ranked alone, so nobody sees what the whole outage costs.
- A team has 1,000 points a week, and can't save more or fewer.
- A team can have two leads, who share its 1,000 points.
- A team that rates this week late, with nothing carried over, can outweigh the others. It puts all 1,000 points on the hours that are left, while most of theirs are fixed on hours that have begun. So can a team that keeps moving its points ahead. If it then misses the next week, they're carried over as they ended up.
- A pause can be announced before every team has rated the week, so that an absent lead can't block urgent work. If that team has nothing to carry over, its pain counts as nothing, the manager is warned, and the record says so.
- A team rated a week late if its points were last saved after that week began, and have nothing on any hour that had begun by then. If they're carried over, the manager is warned before announcing a window that has one of those hours. That needs no extra reason, and changes neither the ranking nor the record.
- An announcement is refused unless the manager was told just which teams' points are carried over.
- Saving carried-over points as they are is the team's first rating of that week, and counts as a change. The manager has to accept the ranking again, and an earlier announcement says that points have changed since.
- A lead who comes back in mid-week can move only the carried-over points on hours that haven't begun, though they never chose any of them for that week.
- A lead who clears every hour in the form can copy the week before, if the team saved points of its own for it.
- The manager needn't announce the best window that fits, but to announce another they have to say why.
- A week's limits have a reason, and at least one of these: 1 to 336 hours' notice, a deadline on the hour, and up to 20 crew shifts. They don't carry over to the next week.
- A shift that ends at or before its start runs into the next day, but stops at the week's end. Shifts that touch or overlap join up.
- Limits can be saved even if nothing fits them, as with a deadline that has passed. The earliest deadline is the week's Monday at 00:00.
- A change to just the limits' reason counts as a change, and so does one that's put back. Saving the same limits again doesn't.
- A manager whose change to the limits is refused keeps what they typed, and is shown the latest limits. Once they say that they've seen those, they can save over them.
- A refusal names the first limit that the window breaks, out of notice, the deadline and the shifts. It does so even if the ranking is out of date too.
- A manager can look at a window that doesn't fit, and is told why in place of the button to announce it. If one that they picked stops fitting, the screen goes back to the best that fits.
- A change to another week's points doesn't refuse an announcement, unless they're carried over into its ranking. A change to just a reason in its ranking does, and so does a change that's put back.
- A pause needs no notice unless its week's limits ask for some. Otherwise one that starts in a minute can be announced, and ties go to the earliest start.
- No one role both rates the hours and picks the window. But an admin can make a lead a manager after they've rated, or invite themselves under other addresses, and no screen shows that they did.
- Points and limits can be changed, and pauses announced, only for this week and next week. Earlier weeks can still be read.
- A pause starts on the hour, and lasts a whole number of hours, up to the week's 168.
- An hour has one reason for each team, of up to 60 characters. A manager's notes can have 300.
- The ranking follows changes to the points and the limits by itself, but the manager has to accept the new one before announcing. They needn't accept limits that they've just saved or cleared on that screen.
- Leads can still change their points after an announcement, including those that it carried over. It keeps its figures, and shows where its window now ranks. If it recorded limits, it also shows the window's place among those that haven't begun and fit them, with notice counted from the announcement.
- An announcement from before points were carried over is ranked again only once its week's points change, and carried-over points count then.
- The sign-in screen says to ask an admin for an invitation. A request to join is refused, and sends no mail.
- Each account has one role at a time.
- Scaling to 1,000 rounds each hour, and one that rounds to nothing loses its reason.
- Each lead is mailed when a pause is announced or called off. Everyone with an account can read a call-off's reason.
- A lead is told of each call-off once, within the limits that README.md gives. If a pause is called off while its announcement's mail is still waiting, that mail isn't sent.
- A lead's mail comes within an hour of the relay taking it again, however it failed before. Trouble with one lead's mail doesn't hold up another's.
- A lead is mailed only about what happens after they accept. They can read the earlier announcements in the app.
- Mail that's held up goes only to those who are still leads, and says how things stand by then. If a call-off's pause has been replaced by then, and the new one hasn't ended or been called off, its mail announces the new one, and says why the old one was called off.
- What a manager has typed for an announcement is kept if they close its dialog, for as long as they stay on that week's ranking.
- A lead's unsaved points outlast a reload, but not a sign-out, and may be lost when their session expires. A reload loses the limits that a manager was typing, and their reason for passing over the best window.
- At midnight on Sunday, an open screen moves on to the new coming week, unless it has unsaved points, or an announcement or a change to the limits was begun on it. Carried-over points that the lead hasn't changed don't hold it back.
