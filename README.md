# The Least Painful Outage

A web app in which a Kenyan mobile wallet's teams agree on when to pause for maintenance. The leads for cash agents, merchants and bill payments each spread 1,000 pain points over the week's hours, with reasons. If a lead misses a week, their team's points for the week before are carried over. An operations manager enters the pause's length, sees every window ranked so as to protect the worst-hit team, and announces one. Managers can also give a week limits, which are notice, a deadline and the crew's shifts, and the app then suggests the best window that fits them. NOTES.md has the rules, and the open questions.

## Starting it

    stet build
    ADMIN_EMAIL=you@example.com ADMIN_PASSWORD=… SMTP=log tmp/main    # then open http://127.0.0.1:8080

Sign in as the admin, and invite three leads and a manager. With `SMTP=log`, their links are printed and not mailed. Nobody can join without an invitation. Invite anyone else as a colleague, who sees only the announcements. Admins can demote or disable each other, and could invite themselves as a lead under a second address.

Once a lead has accepted, they're mailed each announcement, and told of each call-off once. A mail can come twice only if a crash or a lost confirmation leaves it unknown whether the relay took it.

**If you ran an earlier release,** anyone could join it, and those accounts still work. As an admin, look through them under People, and disable any stranger's. Mail that's waiting when you install this release still goes out, and may repeat. The exceptions are a code to join, and mail about a pause for a lead who still hasn't accepted.

Earlier releases' data opens as it is. But an earlier release refuses data that has this one's announcements, so take a backup before you install it. A tab that was left open has to be reloaded before it can announce in a week that has carried-over points.

While you work on it, use `stet run --watch` and `stet test`, which need Node 22.15 or later. Run `stet accept` after changing a saved type.

## What's proved
- **The ranking is right for the points that it's given.** It has every unbroken window from a given hour on, once each, with each team's true total, in the brief's order. No other window is easier on its worst-hit team than the first.
- **A team counts with its own points for a week, or else its own for the week before, or else none.** Reading a week gives those points, with their revision, and says whose are carried over.
- **Time goes by Nairobi's clock.** That covers which hours have begun, which weeks are this one and the next, and whether a pause is still ahead.
- **A save goes through exactly when it should:** it's from the team's own lead, for this week or the next, from a form that began with the points that the team counts with, and it spends 1,000 and leaves alone the hours that have begun. It stores each hour as it was sent, as the team's own, and changes no other team's or week's saved points. It makes a week's ranking stale exactly when it changes the points that count there, or makes them the team's own.
- **A window meets the limits exactly when** it starts at least the notice after the given moment, ends by the deadline, and has every hour in a shift, for each of those that's set. Narrowing a ranking keeps just those windows, in order. The longest pause that would fit does fit, and no longer one does.
- **Limits are saved or cleared exactly when** a manager asks, for this week or the next, with their latest revision. They're stored as they were sent, and no other week's change. A manager who reads the week gets them, with their revision.
- **An announcement goes through exactly when it should:** it's from a manager, for a window in this week or the next that hasn't begun and meets the week's limits at that moment, with the latest revisions of the week's points and limits, naming just the teams whose points are carried over, while none of that week's pauses is ahead, and with a reason unless it's the best window that fits.
- **Its record is true.** It has the start, length, revision, message and reason that the manager sent. Each team's pain and reasons, its rank, the number of windows and the best window are right for the points that counted at the time, and it says whose were carried over. It has the limits that were saved at the time, if any, with its true place among the windows that fitted, their number and the best of them. If it gives no reason, no window that fitted is easier on its worst-hit team.
- **A pause is called off exactly when** a manager gives a reason, and it hasn't ended or been called off.
- **The list of announcements has each one,** with its recorded window and message, and its recorded figures, carried-over teams and limits for everyone but a colleague.
- **A colleague can't tell the points from the server's replies.** Whatever the points, their reasons, their revisions and the announcements' grounds are, a colleague gets the same answer or refusal on asking for their own account, the points or the announcements, or on trying to save points or limits, announce or call off. The grounds include any recorded limits.
- **Only a manager can tell the saved limits from the server's replies.** Whatever they are, and however often they've changed, everyone else gets the same answer or refusal to each of those calls.
- **Mail about a pause is only sent for an account that's a lead's,** has accepted its invitation and isn't disabled. Looking the account up afresh at each try, and addressing the mail to it, are only tested.
- **No change to the saved data can break these rules,** whichever route makes it:
  - Only a team's own lead changes its points, and never those of an hour that has begun, even if they were carried over to it.
  - Each change to a week's points raises that week's revision, and the next week's if they're carried into it. An announcement is only recorded with the latest revision.
  - Only a manager changes a week's limits, and each change raises their revision.
  - Only a manager announces a pause or calls one off.
  - A pause isn't announced once it has begun, or while another in its week is still ahead.
  - No pause is announced outside its week's limits.
  - An announcement's figures come from the saved points and limits, and any window but the best that fits has a reason.
  - An announcement records just which teams' points were carried over.
  - An announcement is never removed, and never changed except by being called off, once, before it ends.
  - Every announcement and call-off records the account that made it and the time when it did, and every call-off has a reason.

### Where the proofs stop
- They trust Stet's store and sign-in, and take the caller's role and the clock as given. Which weeks are open is proved for a clock between the years 1970 and 9000.
- They're about calls that return or refuse. That a good request doesn't panic, and that what it saves reaches the disk, are only tested.
- A team that has rated neither the week nor the one before counts as having no pain, so the proofs don't protect it.
- The rules are about each change. They don't recheck rows that an earlier release saved.
- The proofs about what people can tell cover the calls that src/privacy.stet lists. They say nothing of timing, such as when the page hears that something has changed, or of what a manager's choice of window and own words give away.

## What's checked
- A team's points add up to exactly 1,000, and have reasons, because the saved type allows nothing else. That's checked on every save.
- Limits have a reason and at least one limit, each within its range, because their type allows nothing else.
- That only an admin sets someone else's name is checked on every change.
- The points, the limits and the announcements' grounds are private rows, and the compiler checks that only src/access.stet and the rules open them.
- The compiler checks that only an invitation and the admin setting make an account. It goes by a list of Stet's calls that can make one, in package.stet and src/main.stet, so look at that list when you upgrade Stet. That only an admin can invite is tested.

## What's only tested
Everything else. Scenes play several people at once, with races, stale screens, lost replies, crashes and restarts. They cover:
- All of the page. That includes handing the ranking the points, the limits and the present hour, drawing its answer, telling people whose points are carried over and from which week, turning the form's fields into limits, and sending the window and the revisions that the manager was looking at.
- Where an announced window ranks after the points change, overall and within its recorded limits, and the names beside an announcement.
- That an announcement from before points were carried over keeps its figures, and marks no team as carried over.
- That a refusal's words name the limit that was broken.
- That the leads do get their mail, that it's only about what happened after they accepted, that each call-off comes once, and that a lead's latest one is true after an outage.
- Scaling to 1,000, accounts, and giving and taking away roles.
- That the other routes, such as those for accounts, tell a colleague or a visitor nothing about the points. Their replies are compared under two different sets of points. The same goes for what they tell anyone but a manager about the limits.

## Reading the code
- share/ has the plain logic that the server and the page both use. Start with ranking.stet, and then limits.stet and fits.stet.
- src/ is the server. state.stet has the saved data, rules.stet its rules, access.stet who may see and do what, and privacy.stet the proofs about what people can tell. The scenes are here too.
- site/src/ is the page, which starts in app.stet.

The page uses Stet's look, data table, dialogs, tabs, menus, tooltips, toasts and combobox. The grid of hours is drawn by hand, and not by the data table's `grid`. That edits a record's fields as text, one to a cell, while an hour here has points and a reason, and the grid turns on its side on a phone. Its arrow keys don't use widgets/list_keys, which moves along only one axis. A shift's days are seven checkboxes, and not the combobox's MultiSelect, so that they all show at once and a phone needs no keyboard.

## Putting it online
Stet's pages are experimental, and `stet doc KNOWN.pages` lists their known bugs.

For a hosting service, run `stet release --verify --target x86_64-linux-gnu` and then `stet deploy docker`, which adds a Dockerfile and out/backup. Ship everything in out/, and give it these settings. `stet doc DEPLOY BACKUPS` has the rest.
- HOST=0.0.0.0 serves other machines, and PORT is 8080 by default. HOSTS lists the names that people call it by, separated by commas, such as notes.example.com or a router's nas.lan or nas.fritz.box. The server refuses any other, apart from an address or a local name such as localhost.
- STET_BEHIND_PROXY=https says that a proxy in front of it handles TLS. With no proxy, as on a local network, set it to `none`. Passwords and cookies then travel unencrypted.
- DATA is the folder that it saves in, which has to be on a disk that lasts. After the first start, set DATA_THERE=1, so that it won't start empty if that disk is missing. Back it up with `out/backup --from FOLDER --to NEW_FOLDER`, and never with cp.
- ADMIN_EMAIL and ADMIN_PASSWORD add an admin. Use an address that's yours, since its mail can reset the password. If no admin can sign in, a new address adds another.
- SMTP is the mail relay's HOST:PORT, and SMTP_LOGIN is user:password@HOST if it needs a login. MAIL_FROM is the sender's address, and SITE_URL is where a mail's links lead.
