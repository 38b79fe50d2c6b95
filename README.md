# The Least Painful Outage

This web app helps a Kenyan mobile wallet's teams agree on when to pause their service for maintenance. The leads for cash agents, merchants and bill payments each spread 1,000 pain points over the week's hours, and give their reasons. An operations manager enters the length of the pause. The app ranks every window so as to protect the team that would be hurt most, and records the one that the manager announces.

If a lead misses a week, their team's points for the week before are carried over. A manager can also give a week limits, which are notice, a deadline and the crew's shifts, and the app then suggests the best window that fits them. NOTES.md has the rules.

## Rate, rank and announce a week

Build the app and start it. It saves in the folder data/, and with `SMTP=log` it prints each mail instead of sending it.

    stet build
    ADMIN_EMAIL=admin@example.com ADMIN_PASSWORD=a-password SMTP=log tmp/main

1. **Invite the people.** Open http://127.0.0.1:8080, and sign in with that address and password. Invite ann@example.com as the cash agents' lead, bo@example.com as the merchants', cy@example.com as the bill payments', and di@example.com as the operations manager. The server prints a link for each of them.

2. **Rate next week.** For each lead in turn, open their link, choose a password and sign in. Fill in the form from their row below, and press "Set points" and then "Save points".

   | Lead | Days | From | Until | Points an hour | Reason |
   |-|-|-|-|-|-|
   | ann | Mon to Fri | 08:00 | 18:00 | 20 | Cash in and out |
   | bo | Sat and Sun | 02:00 | 22:00 | 25 | Market day |
   | cy | Mon to Fri | 00:00 | 05:00 | 40 | Settlement |

3. **Rank the windows.** Open di's link, sign in the same way, and set "Hours to pause" to 12. The ranking begins as below, with next week's dates. The first window wins because no team takes more than 50 in it, though the second has a lower total.

   | Rank | Window | Cash agents | Merchants | Bill payments | Worst | Total |
   |-|-|-|-|-|-|-|
   | 1 | Fri 16:00 – Sat 04:00 | 40 | 50 | 0 | 50 | 90 |
   | 2 | Fri 15:00 – Sat 03:00 | 60 | 25 | 0 | 60 | 85 |
   | 3 | Fri 17:00 – Sat 05:00 | 20 | 75 | 0 | 75 | 95 |

4. **Announce it.** Press "Announce this window" and then "Announce". The pause is now under Announcements with those figures, and the server prints a mail to each lead.

## What's proved
Stet proves the ranking, the server's rules for points, limits and announcements, and what its replies about those give away. This section says just what that covers, and ends with where it stops. The page, the accounts and the delivery of mail are only tested.

A window *fits* if it hasn't begun and meets its week's limits. A pause is *planned* until it ends or is called off. A week's points and its limits each have a *revision*, which is a number that goes up whenever they change.

**Points and the ranking**
- **The ranking is right for the points that it's given.** It has every unbroken window from a given hour on, once each, with each team's true total. They're in order of the worst-hit team's pain, then the total, then the earliest start.
- **A team counts with its own points for a week, or else its own for the week before, or else none.** Whoever reads the week gets those points and their revision, and is told whose are carried over.
- **Points are saved exactly when** the team's own lead asks, for this week or the next, from a form that began with the points that count now. They have to add up to 1,000, and leave alone the hours that have begun.
- **A save stores each hour as it was sent,** as the team's own, and changes no other team's or week's saved points. It puts a week's ranking out of date exactly when it changes the points that count there, or makes carried-over points the team's own.
- **Points count as too late for a window exactly when** one of its hours had begun when they were saved, and no hour that had begun has any. Applying that to the carried-over points, and showing the warning, are only tested.
- **Nairobi's clock decides** which hours have begun, which weeks are this one and the next, and whether a pause has ended.

**Limits**
- **A window meets the limits exactly when** it gives enough notice, ends by the deadline and has every hour in a shift, for each of those that's set. The list of windows that fit has just those, in the ranking's order. The longest pause that would fit is worked out correctly.
- **Limits are saved or cleared exactly when** a manager asks, for this week or the next, with the limits' latest revision. They're stored as they were sent, and no other week's change. Any manager who reads the week gets them.

**Announcements**
- **An announcement goes through exactly when** all of these hold:
  - It's from a manager, for a window in this week or the next that fits at that moment.
  - It has the latest revisions of the week's points and limits, and names just the teams whose points are carried over.
  - No other pause is planned in that week.
  - It gives a reason, unless it's the best window that fits. So with no reason, no window that fitted was easier on its worst-hit team.
- **Its record is true.** It has the window, message and reason that the manager sent. Each team's pain and reasons, the window's rank and the best window are right for the points that counted then, and it says whose were carried over. If the week had limits, it has those too, with the window's place among those that fitted, and the best of them.
- **A pause is called off exactly when** it's still planned, and a manager asks and gives a reason.
- **The list of announcements has every one,** with its recorded window and message. Everyone but a colleague also gets its recorded figures, carried-over teams and limits.

**Who finds out what**
- **The server's replies about points, limits and announcements tell a colleague nothing** about any team's points or reasons, or about what an announcement was based on. Nor do its refusals.
- **Those replies tell only a manager what limits are saved.** But an announcement records its week's limits, and leads and admins can then read them, even after it's called off.
- **Mail about a pause is only sent for a lead** who has accepted their invitation and isn't disabled. Looking up their account afresh at each try, and addressing the mail to it, are only tested.
- **At a given moment, a waiting mail is due exactly when** its pause's window hasn't ended, unless it announces a pause that's been called off. Any replacement that's chosen for it is still planned. Reading the clock at each try, and again just before the relay takes the mail, is only tested.

**No change to the saved data can break these rules,** whichever route makes it:
- Only an admin sets someone else's name.
- Only a team's own lead changes its points, and never those of an hour that has begun, even if they were carried over to it.
- Only a manager changes a week's limits, announces a pause or calls one off.
- Each change to a week's points or limits raises their revision. So does a change to points that are carried over into the week.
- No pause is announced once it has begun, outside its week's limits, or while another is planned in its week.
- An announcement records the points' latest revision, figures that come from the saved points and limits, and just which teams' points were carried over. Any window but the best that fits has a reason.
- An announcement is never removed, and never changed except by being called off, once, before it ends.
- Every announcement and call-off records who made it and when, and every call-off has a reason.

### Where the proofs stop
- They don't cover the page. So it's only tested that the screen shows the right ranking, and that it sends the window and the revisions that the manager was looking at.
- They don't cover the dates and times that are written on a screen, in a mail or in the copied notice.
- They don't say that any mail arrives, or is tried again.
- A team that has rated neither the week nor the one before counts as having no pain, so the proofs don't protect it.
- The proofs about replies cover the calls that src/privacy.stet lists. They say nothing of timing, or of what a manager's choice of window and own words give away. Nor do they cover what a browser keeps.
- They're about calls that return or refuse. That a good request doesn't crash, and that what it saves reaches the disk, are only tested.
- The rules are about each change. They don't recheck what an earlier release saved.
- They trust Stet's store and sign-in, and take the caller's role and the clock as given. Which weeks are open is proved for a clock between the years 1970 and 9000.

## What's checked
- A team's points add up to exactly 1,000, and have reasons, because the saved type allows nothing else. That's checked on every save.
- Limits have a reason and at least one limit, each within its range, because their type allows nothing else.
- The points, the limits and the announcements' grounds are private rows, and the compiler checks that only src/access.stet and the rules open them.
- The compiler checks that only an invitation and the admin setting make an account. It goes by a list of Stet's calls that can make one, in package.stet and src/main.stet, so look at that list when you upgrade Stet. That only an admin can invite is tested.
- The compiler checks that the page doesn't use the library's usual ways to write a moment in the reader's zone. It goes by a list in package.stet.

## What's only tested
Everything else is only tested, mostly by scenes, which play several people at once with races, stale screens, lost replies, crashes and restarts. The tests check these things:
- The page ranks by the right points, limits and present hour, and draws the answer. It says whose points are carried over and from which week, turns the form's fields into limits, and sends the window and the revisions that the manager was looking at.
- An announcement names the right people, and shows where its window ranks after the points change, both overall and within its recorded limits.
- An announcement from before points were carried over keeps its figures, and marks no team as carried over.
- A refusal's words name the limit that was broken.
- The leads get their mail, and only about what happened after they accepted. Each call-off comes once, and a lead's latest mail is true after an outage.
- Mail comes within an hour of the relay taking it again, after refusals, hang-ups, silence or days of outage. One lead's trouble doesn't hold up another's mail.
- The times on the screens and in their tooltips are Nairobi's, in other zones too.
- A browser has no points, reasons or limits after a sign-out, or after someone else signs in. test/shared_browser.py searches a real Chromium for them, and no other browser has been tried.
- Points scale to 1,000, accounts work, and roles can be given and taken away.
- The other routes, such as those for accounts, tell a colleague or a visitor nothing about the points. Their replies are compared under two different sets of points. The same goes for what they tell anyone but a manager about the limits.
- The example above goes as it says.

## Before you rely on it
**Accounts.** Nobody can join without an invitation, and the sign-in screen says to ask an admin for one. Invite anyone who isn't a lead or a manager as a colleague, who sees only the announcements. Admins can demote or disable each other, and could invite themselves as a lead under a second address.

**Mail.** Once a lead has accepted, they're mailed each announcement, and told of each call-off once. A mail can come twice only if a crash or a lost confirmation leaves it unknown whether the relay took it. Mail that the relay refuses or can't take is tried again about every ten minutes, across restarts, **until the pause's window ends.** After that, neither its announcement nor its call-off is mailed, so a lead whose mail fails until then never hears of it. Only the server's log shows that mail is failing.

**A late rating.** A team that first rates a week on its Sunday can only put points on the last hours, and carried over, those make the rest look painless. So the manager is warned if a team's carried-over points were last saved after their week began, have nothing on the hours that had begun by then, and the window has one of those hours. The rule goes by the last save alone. One point on an hour that had begun means no warning at all, as when a team rates late and saves again after one of its hours has begun. And a team that rated in time does draw the warning if it changes its points in mid-week, before any hour that has points has begun. The warning asks for no extra reason, the ranking still counts those hours as no pain, and the record doesn't mention it.

**A shared browser.** Signing out erases a lead's unsaved points, and the browser then has no points, reasons or limits. So does someone else's signing in after a session has expired. **In a browser that nobody signs out of,** the session lasts up to 30 days, and anyone there can use it. A lead's unsaved points stay in its storage in plain text, with the saved points and reasons that they began from. They stay after the session expires too, until the app is next opened afresh or someone else signs in. A tab that's left open keeps what it had loaded until then, though it hides it. A manager's unsent message or call-off reason, which are meant for everyone, can stay with their tab even after a sign-out. The app can't wipe the traces that erased data may leave in the browser's own files.

**If you ran an earlier release,** anyone could join it, and those accounts still work. As an admin, look through them under People, and disable any stranger's. Mail that's waiting when you install this release still goes out, and may repeat. The exceptions are a code to join, mail about a pause that has ended or for a lead who still hasn't accepted, and mail that the earlier release had given up on. Unsaved points that it left in a browser after a sign-out are erased when the app is next opened there.

Earlier releases' data opens as it is. But an earlier release refuses data that has this one's announcements, so take a backup before you install it. A tab that was left open has to be reloaded before it can announce in a week that has carried-over points, and before it warns of a late rating or erases unsaved points at a sign-out.

## Working on it
Use `stet run --watch` and `stet test`, which need Node 22.15 or later, and `stet prove` for the proofs. `stet test --scripts` also needs Python 3.9 and Chromium. Run `stet accept` after changing a saved type.

- share/ has the plain logic that the server and the page both use. Start with ranking.stet, and then limits.stet and fits.stet.
- src/ is the server. state.stet has the saved data, rules.stet its rules, access.stet who may see and do what, and privacy.stet the proofs about what people can tell. The scenes are here too.
- site/src/ is the page, which starts in app.stet. window_report.stet has what it says about a window, with limits and without.

The page uses Stet's look, data table, dialogs, tabs, menus, tooltips, toasts and combobox. The grid of hours is drawn by hand, and not by the data table's `grid`. That edits a record's fields as text, one to a cell, while an hour here has points and a reason, and the grid turns on its side on a phone. Its arrow keys don't use widgets/list_keys, which moves along only one axis. A shift's days are seven checkboxes, and not the combobox's MultiSelect, so that they all show at once and a phone needs no keyboard. A time such as "3 minutes ago" doesn't use widgets/relative_time, whose tooltip is in the reader's zone and can't be replaced.

## Putting it online
Stet's pages are experimental, and `stet doc KNOWN.pages` lists their known bugs.

For a hosting service, run `stet release --verify --target x86_64-linux-gnu` and then `stet deploy docker`, which adds a Dockerfile and out/backup. Ship everything in out/, and give it these settings. `stet doc DEPLOY BACKUPS` has the rest.
- HOST=0.0.0.0 serves other machines, and PORT is 8080 by default. HOSTS lists the names that people call it by, separated by commas, such as notes.example.com or a router's nas.lan or nas.fritz.box. The server refuses any other, apart from an address or a local name such as localhost.
- STET_BEHIND_PROXY=https says that a proxy in front of it handles TLS. With no proxy, as on a local network, set it to `none`. Passwords and cookies then travel unencrypted.
- DATA is the folder that it saves in, which has to be on a disk that lasts. After the first start, set DATA_THERE=1, so that it won't start empty if that disk is missing. Back it up with `out/backup --from FOLDER --to NEW_FOLDER`, and never with cp.
- ADMIN_EMAIL and ADMIN_PASSWORD add an admin. Use an address that's yours, since its mail can reset the password. If no admin can sign in, a new address adds another.
- SMTP is the mail relay's HOST:PORT, and SMTP_LOGIN is user:password@HOST if it needs a login. MAIL_FROM is the sender's address, and SITE_URL is where a mail's links lead.
