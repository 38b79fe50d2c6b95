# Reviews

## 8 January 2027, at 31ef876
I found two bugs. Neither is in the ranking or in an announcement's figures.

### Bugs
**1. After three days with no mail relay, leads are never told of a pause or its call-off.**
- *Input,* as a scene: on Mon 1 March, a manager announces Sat 13 Mar 02:00–06:00, and the three leads get their mail. The relay goes down, and the manager calls the pause off. The clock moves on 73 hours, and 15 minutes later the relay is back.
- *Right answer:* each lead gets "Pause called off", with the window still over a week away. README.md says that leads are "told of each call-off once", and NOTES.md that mail that's held up "says how things stand by then". Neither gives a time limit.
- *What happened:* no mail came, in two more hours or after a restart. Each lead's latest mail still says "Pause announced", and the manager's screen gives no warning. If the relay goes down before the announcement instead, the pause goes ahead and no lead is mailed. With 71 hours in place of 73, the call-off's mail arrives.

**2. A colleague can read a team's saved points in a browser that its lead has signed out of.**
- *Input,* in Chromium against the built server: the agents have saved 100 points on each hour of Sat 08:00–18:00, for "Cash truck arrives". Their lead opens next week, where those are carried over, clears one hour, and signs out without saving. A colleague signs in on the same browser, and looks at `localStorage` in the developer tools.
- *Right answer:* it has no points or reasons, by rule 11 in NOTES.md: "A colleague can't find out any team's points or reasons."
- *What happened:* it has the saved hours, points and reason in plain text, as well as the lead's change. No screen shows them, so this takes a shared browser and someone who looks.

### For the owner to decide
README.md or NOTES.md names each of these. I tried them, and each could hurt a team.
- **A lead who is back in mid-week may have no points to move.** Bills' carried-over points were all on Monday. On Tuesday, their lead couldn't put any on Wednesday's rent day, so the ranking counted it as no pain. This is the open question in NOTES.md.
- **A late rating is carried over as if it were a whole week's.** Bills rated on Sunday at 19:00, so all 1,000 points went on the last four hours. The next week's ranking then gave bills no pain in the other 164. The manager is told "Carried over", in place of the stronger warning about a team that hasn't rated.
- **A pause that the previous release announced doesn't show its cost in carried-over points.** After an upgrade, a pause on 400 of them still had bills as not rated, with no warning on the announcement.
- **Two pauses can join up over Sunday midnight.** Sun 20:00–24:00 and Mon 00:00–04:00 each showed 400 for agents, and the announcements never showed the outage's 800.
- **One person can rate the hours and pick the window.** A lead who had rated was made a manager and announced, and the record doesn't point that out.

### What else I tried, and found right
- **On the built server:** 283 random attempts to announce, checked against a separate model of the ranking, the limits and carrying over. All agreed, including the figures of the 164 that went through, and each call-off was mailed once to each lead.
- **Callers:** a visitor and each role on calls that they may not make, eight announcements at once, a kill and a restart, and an upgrade from the previous release's data.
- **Large and odd input:** 168 different reasons of 60 emoji (about 10 ms a save), and weeks in the years 0 and 9999. Also messages with control characters, lone dots and mail commands, and reasons of only invisible characters.
- **On the page:** unsaved points whose carried-over start changes, a save that races a deputy's, and editing during a slow save. Also the week's last windows running out, a device that's 30 seconds fast at the turn of the hour, odd numbers and addresses, and the longest text on a phone.

## 8 January 2027, at 72dc130
A second review of the same code, which looked where the first didn't. I found two more bugs, and neither is in the ranking or in an announcement's figures. The first review's two are still open.

### Bugs
**3. If a mailbox is full or the relay is over its limit for a few seconds, a lead may never be told of a call-off.**
- *Input,* on the built server with a relay on the same machine: a manager announces Sat 16 Jan 02:00–06:00, and the three leads get their mail. The manager calls it off. For eight seconds, the relay answers the agents' lead's address with `552 5.2.2 Mailbox full`, and after that it takes everything.
- *Right answer:* that lead gets "Pause called off", with the window still a week away. README.md says that leads are "told of each call-off once", and neither it nor NOTES.md makes an exception for a refusal.
- *What happened:* the server tried once, and not again in the next 12 minutes or after a restart. The lead's latest mail still says "Pause announced", the call-off succeeded with no warning, and only the server's log says that it gave up. With `550 Domain example.com has exceeded the max emails per hour` for every address, none of the three leads was told. Unlike bug 1, this needs no long outage.

**4. An announcement's tooltip gives its start in the reader's time zone, and doesn't say so.**
- *Input,* in Chromium set to Europe/London: a manager announces Mon 11 Jan 00:00–04:00, and opens Announcements. The tooltip is the `title` of "Starts in 2 days".
- *Right answer:* 11 January at 00:00. NOTES.md says "Every time is Nairobi time, wherever the reader is", and the screen itself says "All times are Nairobi time".
- *What happened:* it says "Jan 10, 2027, 9:00 PM", with no zone, which is three hours early and on the wrong day. The ranking's "Rated by" tooltips are off in the same way. The card's heading is right, so this misleads only someone who hovers, on a device that isn't on Nairobi time.

### For the owner to decide
README.md or NOTES.md names or allows each of these. I tried them, and each could hurt a team.
- **A stranger who joined an earlier release still reads every announcement.** One who joined at 0f895c2 kept their session through the upgrade, and read a new pause's time and message. They couldn't read the points.
- **A new lead isn't mailed about a pause that's already planned.** They get only their invitation, and have to look under Announcements.
- **With no limits, a pause can start before anyone has read its mail.** At 12:59 the app suggested 13:00 in a week that nobody had rated, and announced it with no reason and no word about the short notice.
- **New limits don't flag a planned pause that breaks them.** With Saturday announced, a manager saved a deadline of Tuesday. The ranking still said "A pause is planned", and neither screen had a warning.
- **Mail that's held up can announce a pause that's over.** After a seven-hour outage, a lead got "Pause announced: Mon 1 Mar, 13:00–17:00" at about 19:00, though NOTES.md has such mail say "how things stand by then".

### What else I tried, and found right
- **Mail:** nine other kinds of refusal or delay were retried, and each lead got the call-off once. One lead's stalled mail didn't hold up the others'. Invitations reached addresses with accents, apostrophes and capitals.
- **Accounts:** two admins demoting each other at once, 30 times, and inviting an address that's taken. Also a disabled invitee's link, a changed password's other session, and a restart with ADMIN_EMAIL set to a disabled admin or a colleague.
- **Data:** a second server on the same folder, each data file cut short or removed, and an upgrade from 0f895c2. Each time the server refused to start, or still had the announcement.
- **In Chromium:** Back after a colleague signs in, signing out in another tab, and a manager who is disabled with a dialog open. Also nine tabs at once, plain HTTP under a local name, and tablet and sideways-phone sizes.
- **In scenes:** unsaved points across teams, weeks, tabs and a lost network, and two leads changing different hours. Also a role taken away from an open screen, odd numbers in the forms, sorting and paging as windows run out, and 22 runs of 80 random steps.
