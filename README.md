# The Least Painful Outage

A web app in which a Kenyan mobile wallet's teams agree on when to pause for maintenance. The leads for cash agents, merchants and bill payments each spread 1,000 pain points over the week's hours, with reasons. An operations manager enters the pause's length, sees every window ranked so as to protect the worst-hit team, and announces one. NOTES.md has the rules, and the open questions.

## Starting it

    stet build
    ADMIN_EMAIL=you@example.com ADMIN_PASSWORD=… SMTP=log tmp/main    # then open http://127.0.0.1:8080

Sign in as the admin, and invite three leads and a manager. With `SMTP=log`, their links are printed and not mailed. Anyone can also join by themselves, and sees only the announcements until an admin gives them a role. To allow only invitations, edit share/joining.stet. Admins can demote or disable each other, and could invite themselves as a lead under a second address.

While you work on it, use `stet run --watch` and `stet test`, which need Node 22.15 or later. Run `stet accept` after changing a saved type.

## What's proved
- **The ranking is right for the points that it's given.** It has every unbroken window from a given hour on, once each, with each team's true total, in the brief's order. No other window is easier on its worst-hit team than the first. Handing it the saved points and the present hour, and drawing its answer, are only tested.
- **No change to the saved data can break these rules:**
  - Only a team's own lead changes its points, and never those of an hour that has begun.
  - Each change to a week's points raises that week's revision, and an announcement is only recorded with the latest revision. That this is the revision of the ranking on the manager's screen is only tested.
  - Only a manager announces a pause or calls one off.
  - A pause isn't announced once it has begun, or while the week's previous one is still ahead. Working out Nairobi's hours, and whether a pause is still ahead, is only tested.
  - An announcement is never removed, and never changed except by being called off.

A team's points add up to exactly 1,000, and have reasons, because the saved type allows nothing else. That's checked on every save.

## What's only tested
Everything else, including all of the page, scaling to 1,000, the mail, and that a good save or announcement goes through. Scenes play several people at once, with stale screens, lost replies, crashes and restarts.

That a colleague can't find out the points is tested too, by comparing their replies under two different sets of points. The rows are private, and the compiler checks that only src/access.stet and the rules open them.

## Reading the code
- share/ has the plain logic that the server and the page both use. Start with ranking.stet.
- src/ is the server. state.stet has the saved data, rules.stet its rules, and access.stet who may see and do what. The scenes are here too.
- site/src/ is the page, which starts in app.stet.

The page uses Stet's look, data table, dialogs, tabs, menus, tooltips, toasts and combobox. The grid of hours is drawn by hand, and not by the data table's `grid`. That edits a record's fields as text, one to a cell, while an hour here has points and a reason, and the grid turns on its side on a phone. Its arrow keys don't use widgets/list_keys, which moves along only one axis.

## Putting it online
Stet's pages are experimental, and `stet doc KNOWN.pages` lists their known bugs.

For a hosting service, run `stet release --verify --target x86_64-linux-gnu` and then `stet deploy docker`, which adds a Dockerfile and out/backup. Ship everything in out/, and give it these settings. `stet doc DEPLOY BACKUPS` has the rest.
- HOST=0.0.0.0 serves other machines, and PORT is 8080 by default. HOSTS lists the names that people call it by, separated by commas, such as notes.example.com or a router's nas.lan or nas.fritz.box. The server refuses any other, apart from an address or a local name such as localhost.
- STET_BEHIND_PROXY=https says that a proxy in front of it handles TLS. With no proxy, as on a local network, set it to `none`. Passwords and cookies then travel unencrypted.
- DATA is the folder that it saves in, which has to be on a disk that lasts. After the first start, set DATA_THERE=1, so that it won't start empty if that disk is missing. Back it up with `out/backup --from FOLDER --to NEW_FOLDER`, and never with cp.
- ADMIN_EMAIL and ADMIN_PASSWORD add an admin. Use an address that's yours, since its mail can reset the password. If no admin can sign in, a new address adds another.
- SMTP is the mail relay's HOST:PORT, and SMTP_LOGIN is user:password@HOST if it needs a login. MAIL_FROM is the sender's address, and SITE_URL is where a mail's links lead.
