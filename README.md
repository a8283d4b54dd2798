# Office Table Tennis

This is a table tennis rating list for coworkers. It's a web app with its own server, written in Stet. You report a single game or a best of 3, 5 or 7, your opponent confirms it, and the winner takes points from the loser, more for an upset. Each rematch that week is worth half as much, so climbing means finding new opponents. The first screen shows what's at stake against each colleague, and an organizer settles any report that's rejected.

Its main promises are proved:
- Only the named opponent, or an organizer who didn't play, can confirm a report.
- A report counts once at most, however often it's corrected, and it's never edited or deleted.
- The winner gains exactly the whole points that the loser gives up, and nobody else's rating moves.
- Ratings follow the order in which games were played, whatever order they were confirmed in.
- A bigger upset never pays less, and at the same ratings each rematch that week pays half as much, rounded down.

## Try it
You need Stet, and Node 22.15 or later. Start the server from this folder:

    ADMIN_EMAIL=admin@example.com ADMIN_PASSWORD=change-this-password stet run

1. Open http://127.0.0.1:8080 and press **Create an account**. Enter the email `ann@example.com`, the name `Ann` and the password `ann-plays-at-noon`, and press **Join**.
2. The server prints its mail in the terminal. Copy the code under "Your code to join" into **Code**, and press **Join** again.
3. Open the same address in a private window, and join in the same way with `bo@example.com`, `Bo` and `bo-plays-at-noon`.
4. In Ann's window, press **Report** in Bo's row, choose **I won**, and press **Send report**.
5. Bo's window now says "Ann beat you". Press **Confirm** there.
6. Open **Rankings**. Ann has 1016 and Bo has 984, since both started at 1000.

Ctrl-C stops the server. It saves in the folder data/, so delete that to start again.

For a real office, sign in as the admin, set the time zone under **Desk**, and name any other organizers under **People**. Nobody settles their own game, so name a second organizer if you play. Admins can demote or disable each other. Anyone who can reach the server can join, unless you make it by invitation only in share/joining.stet.

## What's proved
These hold for every input, as the promises above do. A match is one report, so what's said of a game goes for a whole match too. A report is *standing* while it counts or still may. NOTES.md has the exact rules.

**Reporting.** A report starts unconfirmed, in its reporter's own name. It's accepted just when it names a colleague who hasn't left, has a result that could have been played, is from the past 14 days, isn't for a moment at which those two have a standing report, and is within the day's limit of 100. If it looks like a duplicate, its reporter also has to say that it isn't. What's saved is what was sent, in the week that it was played.

**Correcting.** Only its reporter can correct a report, and only until it's confirmed, settled or withdrawn. The correction has to change something, keep the opponent and pass as a new report would. One that's refused changes nothing.

**Deciding.** Only the opponent can reject a report, only its reporter can withdraw it, and only an organizer who didn't play can overturn it or throw it out. A decision does what was asked, to just that report, and only if its status is the one that the page sent. It's recorded for good. The opponent can always confirm a report that's unanswered or rejected, and an organizer who didn't play can always settle a rejected one, given a reason. But that organizer can't make a report count while its players have others standing within three hours, unless they tick a warning that names each of those. The server's warning lists just those.

**Withdrawing.** Withdrawing a rejected report, or any correction of it, leaves at least 7 days to report the game. The server then has a notice for whoever rejected it, and for nobody but that report's opponent. It lasts until the game is 14 days old, except while the two have a report standing within three hours of it.

**Figures.** The ranks, ratings, wins, losses, weekly points, rating lines and records that the server sends are those of the games that count. A game moves just the stake that was shown, if it's played that week and after every game that counts. A match moves just what a single game would, and all of a pair's games in one week pay at most 57 points. Each game is prepared for the page with its real winner, time, score and points.

**Privacy.** A game that doesn't count is only prepared for the screens of its players and the organizers, and only they can read the reasons written about a game.

The proofs stop at the server, so they don't show that someone had read what they confirmed. They take Stet's store, sign-in and time zone data on trust, say nothing of a call that panics, and don't look back at rows that an earlier release saved. They believe what players report.

## What's only checked or tested
The store checks these on every change, and could refuse one that the proofs call accepted:
- A new game's id comes after every earlier one, which is what makes ties count in the order reported.
- A game's players exist, and no two people have the same name, capitals aside.

These are only tested:
- The page shows the right figures and buttons, its links work, and it fits a phone.
- A press is stopped if its report has just been corrected or rejected, and an organizer's tick names just the reports that were drawn beside it.
- The form keeps what was entered, sends just the chosen length's result, and tells that a correction's time was left alone.
- The amounts are Elo's. A player's form and count of opponents are right, and so are the order of each list and which games are in it.
- The server counts a day's reports, finds who rejected a report, and finds its last correction.
- Warnings and refusals say the right things about the right report, and a reason is asked for and saved.
- An onlooker can't learn of a report in any other way, or see anyone's email address.
- A new name isn't a colleague's in disguise, apart from the limit below. One that runs from right to left is isolated in each sentence, though the order that it's drawn in was only checked in pictures.
- The app copes with people acting at once, stale screens, lost replies, crashes and restarts, and opens data from before there were matches.

The tests also compare the real server with a slow model, through random seasons with corrections, ties and power cuts.

## Limits
These follow from rules that the owner has chosen, or stay as they were built.
- **A game can count twice with no warning,** if it's reported again with another score, or if the players give different days.
- **Confirm takes one tap, which a player can't undo, and the rows can move.** Only an organizer can throw the game out.
- **A past week's game needs only its opponent's word.** Two people who agree can date rematches to the past two weeks, so that three wins pay 44 points and not 26. They can also confirm one game twice, or one that they never played. An organizer can throw those out, but isn't alerted.
- **Changing the time zone moves no game to another week.** If it's changed between two games near a week's edge, both can pay in full.
- **"Just now" is the server's clock.** If that's set back, a game is rated before ones that were really earlier, and can pay 16 where its stake was 8.
- **An unanswered report can be withdrawn at any age,** unless it corrects a rejected one. So reject a wrong report, even if it repeats one that you've already rejected.
- **A rematch within three hours hides the notice of a withdrawal.**
- **After 14 days, a score can't be corrected without a false time.**
- **Each correction takes a rejected report off the list to settle,** however little it changes. The opponent has to reject it again, though an organizer can confirm it or throw it out meanwhile.
- **A correction can be rewritten into another game** between the same two. If you confirm it, the report that you rejected is closed with no notice.
- **Organizers are trusted with accounts, even if they play.** One can disable a higher-rated player, or play under a second account and settle its games. Anyone with two addresses can confirm their own wins.
- **Organizers are ordinary players in their own games.** If there's only one, nobody can settle a rejected report of their game. Once it's too old to withdraw, it stays open until the opponent confirms it or there's another organizer.
- **Names may look alike.** "Ann" with a Cyrillic A can pass as Ann. A name with U+FFFC, U+FFF9, U+FFFB or a hair space can be drawn like a colleague's, like "You", or as nothing. An organizer can see their addresses, and disable one.
- **Someone who has left keeps their name,** so a newcomer needs another. So does an invitee who was named in a report, if their invitation is withdrawn.

## The code
The server is in src/, the page is in site/, and both use share/. Start at src/game.stet, where a `Game` is one report, and src/state.stet, which has the rules that every change has to pass. Spec functions, src/ledger.stet, those rules and the tests' models restate the code on purpose, so never merge them with what they check.

`stet run --watch` serves the app at http://127.0.0.1:8081 and follows your edits. Run `stet accept` after changing a saved type. Every change has to pass this:

    stet prove --thorough && stet test --thorough --scripts

Ratings aren't saved. Each query works them out from the games, which took about 20 ms for 20,000, and an open tab may ask every two seconds. So this suits an office and not a federation.

The page uses Stet's look, data tables, combobox, menus, dialog, toasts, drafts, icons and avatars. Open reports, notices, a match's games and the podium are plain lists, since they have no columns to sort. It leaves out tabs, since each screen has an address; tooltips and shortcuts, since it's meant for a phone; and relative times, since an opponent confirms an exact time. The time zone is a plain select, since it's set once. site/src/reading.stet stands in for `calls.deciding_on`, since a report's row moves from list to list. Stet has no chart here, so the rating line is our own SVG.

## Putting it online
Stet's pages are experimental. For a hosting service, run `stet release --verify --target x86_64-linux-gnu` and then `stet deploy docker`, which adds a Dockerfile and out/backup, and says what to do with them. Ship everything in out/, and give it these settings:
- HOST=0.0.0.0 serves other machines, and PORT is 8080 by default. HOSTS lists the names that people call it by, separated by commas, such as notes.example.com or a router's nas.lan or nas.fritz.box. The server refuses any other, apart from an address or a local name such as localhost.
- STET_BEHIND_PROXY=https says that a proxy in front of it handles TLS. With no proxy, as on a local network, set it to `none`. Passwords and cookies then travel unencrypted.
- DATA is the folder that it saves in, which has to be on a disk that lasts. After the first start, set DATA_THERE=1, so that it won't start empty if that disk is missing. Back it up with `out/backup --from FOLDER --to NEW_FOLDER`, and never with cp.
- ADMIN_EMAIL and ADMIN_PASSWORD add an admin. Use an address that's yours, since its mail can reset the password. If no admin can sign in, a new address adds another.
- SMTP is the mail relay's HOST:PORT, and SMTP_LOGIN is user:password@HOST if it needs a login. MAIL_FROM is the sender's address, and SITE_URL is where a mail's links lead.

Back up before you upgrade from a release that has no matches or no corrections, since that won't start on the newer data.
