# Office Table Tennis

A rating list for coworkers, written in Stet. You report a game, your opponent confirms it, and the winner takes points from the loser, more for an upset. Each rematch that week is worth half as much, so climbing means finding new opponents. The first screen shows what's at stake against each colleague, and an organizer settles rejected reports. NOTES.md has all the rules.

    ADMIN_EMAIL=you@example.com ADMIN_PASSWORD=… stet run --watch    # serves it at http://127.0.0.1:8081
    stet prove --thorough && stet test --thorough --scripts

Both need Node 22.15 or later. It starts with no settings too, but then has no organizer. Sign in as the admin, set the office's time zone under Desk, and name any other organizers under People. Nobody settles their own game, so if you play, name a second organizer or join under another address. Admins can demote or disable each other.

Anyone who can reach the server can join, with a code that's mailed to them. `stet run` prints the mail, and so does a built server with SMTP=log. To make it by invitation only, change share/joining.stet.

## What's proved
For every change that the server can save (src/state.stet):
- A game starts as an unconfirmed report in its reporter's own name.
- Only the named opponent, or an organizer who didn't play, can confirm it. Only the opponent can reject it, only the reporter can withdraw it, and only such an organizer can overturn it or throw it out.
- A report is never edited, deleted or taken back to an earlier status.
- Each decision adds to the game's record, and nothing there is ever changed.

For the ratings (share/points.stet, src/ratings.stet and src/history.stet):
- The winner gains exactly the whole points that the loser gives up, and nobody else's rating moves.
- A bigger upset never pays less, and the favorite never stands to gain more than they could lose.
- At the same ratings, each rematch pays half as much as the game before, rounded down. A game makes a rematch only of that pair's later games that week.
- Every saved game is gone through once, in the order played. A rating is 1000, plus what was won and lost in the games that count.

One function alone can read what was written about a game, and it gives that only to the game's players and the organizers (src/access.stet). The proofs take Stet's store on trust.

## What's only tested
- That people can do what they're allowed to, and that what's saved is what they sent.
- Which statuses count, who wins an overturned game, which week a game is in, the order of games played at the same moment, and that the amounts are Elo's. The ratings are compared with a slow model, on generated games.
- The checks on a new report, including the one for duplicates. Two people can still agree to report a game that they never played, or one game twice.
- That an onlooker can't tell that a report exists, or see anyone's email address.
- All that the screens show, including that a game moves just the stake that was shown.
- People acting at once, stale screens, lost replies, crashes and restarts.

## The code
src/ is the server, site/ is the page, and both use share/. Start at src/game.stet and src/state.stet. Run `stet accept` after changing a saved type.

Ratings aren't saved. Each query works them out from the games, which took about 3 ms for 2,000 games and 20 ms for 20,000. A tab that's showing the first screen asks every two seconds, so this suits an office and not a federation.

The page uses Stet's look, data tables, combobox, menus, dialog, toasts, icons and avatars. Open reports and the podium are plain lists, since they have no columns to compare. It leaves out tabs, since each screen has an address; tooltips and shortcuts, since it's meant for a phone beside the table; and relative times, since an opponent confirms a game's exact time. The time zone is a plain select, since it's set once. Stet has no chart here, so the rating line is our own SVG.

## Putting it online
Stet's pages are experimental, and `stet doc KNOWN.pages` lists their known bugs.

For a hosting service, run `stet release --verify --target x86_64-linux-gnu` and then `stet deploy docker`, which adds a Dockerfile and out/backup. Ship everything in out/, and give it these settings. `stet doc DEPLOY BACKUPS` has the rest.
- HOST=0.0.0.0 serves other machines, and PORT is 8080 by default. HOSTS lists the names that people call it by, separated by commas, such as notes.example.com or a router's nas.lan or nas.fritz.box. The server refuses any other, apart from an address or a local name such as localhost.
- STET_BEHIND_PROXY=https says that a proxy in front of it handles TLS. With no proxy, as on a local network, set it to `none`. Passwords and cookies then travel unencrypted.
- DATA is the folder that it saves in, which has to be on a disk that lasts. After the first start, set DATA_THERE=1, so that it won't start empty if that disk is missing. Back it up with `out/backup --from FOLDER --to NEW_FOLDER`, and never with cp.
- ADMIN_EMAIL and ADMIN_PASSWORD add an admin. Use an address that's yours, since its mail can reset the password. If no admin can sign in, a new address adds another.
- SMTP is the mail relay's HOST:PORT, and SMTP_LOGIN is user:password@HOST if it needs a login. MAIL_FROM is the sender's address, and SITE_URL is where a mail's links lead.
