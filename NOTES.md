# Notes

## Open questions
None.

## Rules that must always hold

| Who | May see | May do |
|-|-|-|
| A visitor | Nothing | Accept an invitation, sign in, and reset a password |
| A colleague | When each announced pause is, its message, and whether it was called off and why | Nothing else |
| A team's lead | That, and every team's points, the rankings, and what each announcement was based on, with the limits that it recorded | Spread their own team's points |
| An operations manager | The same as a lead, and each week's saved limits | Save and clear a week's limits, announce a pause, and call one off |
| An admin | The same as a lead, and everyone's email address | Invite people, give roles and disable accounts |

1. Every team that has rated a week has spent exactly 1,000 points on it, and each hour with points has a reason.
2. Nobody sees or does more than the table gives their role. So only a team's own lead changes its points, and a colleague can't find them out, since they show when agents hold the most cash. Nobody gets an account unless an admin invited them, or the server's settings made them an admin.
3. A team counts with its own points for a week, or else with its own for the week before, which are then *carried over*, or else with none.
4. An hour that has begun keeps its points, even if they were carried over, so nobody spends them twice.
5. The ranking has every unbroken window of the chosen length that hasn't begun, once each, in the order that SPEC.md gives.
6. An announcement is refused if the week's points, carried-over points or limits changed after its ranking was loaded. A change to the limits is refused if they changed after its form was loaded.
7. Only a window that *fits* is announced, which means that it hasn't begun and meets its week's limits as they stand. Any but the best that fits has a reason of its own.
8. A week has only one *planned* pause at a time. A pause is planned until it ends or is called off.
9. An announcement truly records who made it and when, its window's figures by the points and limits of that moment, and whose points were carried over.
10. An announcement is never rewritten or removed. While it's planned it can be called off, which takes a reason, and records who did it and when.
11. Mail about a pause goes only to a lead who has accepted their invitation and isn't disabled. It's never given up before the pause's window ends, and never sent afterwards.
12. Nobody can get points, reasons or limits from a browser after its user signs out, or after their session has expired and someone else has signed in there.
13. Every time that's shown is Nairobi time, wherever the reader is.

## Other rules that a user would notice

**Weeks and people**
- A week runs from Monday 00:00 to Sunday 24:00, and earlier weeks can still be read. The app opens on next week. At midnight on Sunday an open screen moves on with it, unless a lead has unsaved changes there, or a manager has begun an announcement or a change to the limits.
- A pause starts on the hour and lasts whole hours, within one week. Two can join up over Sunday midnight, but each is ranked alone, so nobody sees what the whole outage costs.
- An account has one role at a time, and a team's leads share its points. An admin can make a lead a manager after they've rated, and no screen shows that. A request to join is refused, and sends no mail.
- An hour has one reason for each team, of up to 60 characters. A manager's notes can have 300.

**Points**
- Scaling to 1,000 rounds each hour, and one that rounds to nothing loses its reason. A lead who clears every hour can copy the week before, if the team saved points of its own for it.
- A team that rates this week late with nothing carried over, or keeps moving its points ahead, can outweigh the others, since most of theirs are fixed on hours that have begun.
- A team with no points, even carried over, doesn't hold up an announcement. The manager is warned, and the record says so.

**Limits**
- Limits can ask for 1 to 336 hours' notice, a deadline on any hour of the week, and up to 20 crew shifts. They don't carry over to the next week, and can be saved even if nothing fits them.
- A shift that ends at or before its start runs into the next day, but stops at the week's end. Shifts that touch or overlap join up.
- A manager can look at a window that doesn't fit. Its card names the first limit that it breaks, out of notice, the deadline and the shifts, and so does a refusal, even if the ranking is out of date too. If a window that they picked stops fitting, the screen goes back to the best that fits.

**Changes that cross**
- For rule 6, a new reason is a change, and so is one that's put back, or saving carried-over points as they are. Saving the team's own points or the limits again unchanged isn't.
- The ranking follows changes by itself, but the manager has to accept the new one before announcing, unless the only change is to limits that they saved or cleared on that screen.
- A manager whose change to the limits is refused keeps what they typed, and is shown the latest limits. Once they say that they've seen those, they can save over them.
- If points change after an announcement, it keeps its figures, and shows where its window now ranks. If it recorded limits, it also shows the window's place among those that still fit them, with notice counted from the announcement. One from before points were carried over counts them only from that change on.

**Mail and unsaved work**
- Mail that's held up says how things stand when it goes. An announcement that has been called off by then isn't mailed. If another pause is planned in its place, the call-off's mail announces that one, and says why the first was called off.
- A lead's unsaved points outlast a reload, but may be lost when their session expires. What a manager types for an announcement outlasts its dialog, while they stay on that week's ranking. A reload loses the limits that they were typing, and their reason for passing over the best window.
