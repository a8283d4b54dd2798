# Office Table Tennis

A rating list for coworkers, written in Stet. You report a single game or a best of 3, 5 or 7, your opponent confirms it, and the winner takes points from the loser, more for an upset. Each rematch that week is worth half as much, so climbing means finding new opponents. The first screen shows what's at stake against each colleague, a reporter can correct a report until it counts, and an organizer settles rejected reports. NOTES.md has all the rules.

    ADMIN_EMAIL=you@example.com ADMIN_PASSWORD=… stet run --watch    # serves it at http://127.0.0.1:8081
    stet prove --thorough && stet test --thorough --scripts

Both need Node 22.15 or later. It starts with no settings too, but then has no organizer. Sign in as the admin, set the office's time zone under Desk, and name any other organizers under People. Nobody settles their own game, so if you play, name a second organizer. Admins can demote or disable each other.

Anyone who can reach the server can join, with a code that's mailed to them. `stet run` prints the mail, and so does a built server with SMTP=log. To make it by invitation only, change share/joining.stet.

## Limits
These follow from rules that the owner has chosen.
- **A past week's game needs only its opponent's word.** Two people who agree can date rematches to the past two weeks, so that three wins pay 44 points and not 26. They can also confirm one game twice, or one that they never played. An organizer can throw those out, but isn't alerted.
- **Changing the time zone moves no game.** If it's changed between two games near a week's edge, both can pay in full, though they're minutes apart.
- **Organizers are trusted with accounts.** One can disable a higher-rated player, who then leaves the rankings, or play under a second account and settle its games. Anyone with two addresses can confirm their own wins.
- **Organizers are ordinary players in their own games.** If there's only one, nobody can settle a rejected report of their game. Once it's too old to withdraw, it or its correction stays open until the opponent confirms it or there's another organizer.
- **"Just now" is the server's clock.** If that's set back, a game is rated before ones that were really earlier, and can pay 16 where its stake was 8.
- **Names may look alike.** "Ann" with a Cyrillic A can pass as Ann. A name with U+FFFC, U+FFF9, U+FFFB or a hair space can be drawn like a colleague's, like "You", or as nothing. An organizer can see their addresses, and disable one.
- **A game can count twice with no warning,** if it's reported again with another score, or if the players give different days.
- **A rematch within three hours hides the notice of a withdrawal.**
- **Confirm takes one tap, which a player can't undo, and the rows can move.** Only an organizer can throw the game out.
- **After 14 days, a score can't be corrected without a false time,** since a correction is checked as a new report.
- **Someone who has left keeps their name,** so a newcomer needs another. So does an invitee who was named in a report, if they're invited again at another address.
- **An unanswered report can be withdrawn at any age,** unless it corrects a rejected one. So reject a wrong report, even if it repeats one that you've already rejected.
- **Each correction takes a rejected report off the list to settle,** however little it changes. The opponent has to reject it again, though an organizer can confirm it or throw it out meanwhile.
- **A correction can be rewritten into another game** between the same two, since its result and time can both change. If you confirm it, the report that you rejected is closed with no notice.

## What's proved
A match is one report, so what's said here of a game goes for a whole match too. A report is *open* while it's unanswered or rejected, and *standing* while it's open or counts.

For every change that the server can save (src/state.stet and src/game.stet):
- A game starts as an unconfirmed report in its reporter's own name, against someone else, at a time that isn't in the future.
- A new report's week is the one that it says it was played in, by the office's time zone as it's set then.
- A new match could have been played: it's a best of 3, 5 or 7, its reported winner won its last game and exactly as many as it takes, and the loser won fewer.
- Two people never have two standing reports for the same moment.
- Nobody goes over the limit of 100 reports a day. Counting a day's reports is only tested.
- Only the named opponent, or an organizer who didn't play, can confirm a report. Only the opponent can reject it, only the reporter can withdraw or correct it, and only such an organizer can overturn it or throw it out.
- Withdrawing a rejected report, or any later correction of it, leaves at least 7 days to report the game. That holds for the time that it gives, and for the time in each version that was rejected. Until it's withdrawn, it or its correction stays open, unless its opponent confirms it or an organizer decides it.
- A correction is a new report by the same reporter against the same opponent, which replaces an open one in the same change. No report is replaced in any other way.
- Of a report and all its corrections, at most one counts. Two separate reports of one game can both count, as Limits says.
- A report is never edited, deleted or taken back to an earlier status.
- Each decision adds one record, with the new status, who decided and when. Nothing else adds one, and none is ever changed or removed.

For reporting, correcting and deciding (reports, results, corrections, decisions and warnings.stet in src/):
- A report is refused unless its opponent has an account and hasn't left, each score fits its game's winner, a match ends with its deciding game, it's at most 14 days old, the pair have no standing report for that moment, and its reporter is within the day's limit. What's saved is what was sent, with a match's games and scores in order.
- A report that meets those is accepted, unless it looks like a duplicate and its reporter hasn't said that it's a different game. It looks like one if the pair have a standing report within three hours. The exception is two single games from one reporter, with different winners or scores.
- A correction is accepted just when it's of the caller's own open report, keeps the opponent, changes something, and would be accepted as a report if the old one weren't standing. What's saved is what was sent, with the old time exactly if the page asks to keep it. Telling that the time was left alone is only tested.
- A correction that's refused changes nothing. One that's accepted changes no other report, and starts unanswered.
- What the server sends to fill in a correction's form is what was reported, and only goes to its reporter.
- A decision changes only the report that the page names, and only if its status is still the one that the page had. It does what was asked: a confirmed game counts for the reported winner, an overturned one for the other player, and no other counts.
- The opponent can always confirm an open report.
- An organizer who didn't play can always settle a rejected report, if they give a reason. To make it count, their tick has to cover any other reports that are near.
- A reporter can withdraw an open report at any age if no version of it was rejected. Otherwise they can just while its game is at most 7 days (168 hours) old, by its own time and by each rejected version's.
- An organizer can't make other people's report count, answered or not, while its players have another standing within three hours of it, unless they send a tick that's for that very version and names each such report. No route on the server gets around that.
- The warning that the server prepares for an organizer lists just those other reports, each with its reporter and time. Their order, and the words for their results, are only tested.

For the notice of a withdrawal (src/notices.stet):
- It's of a report that was withdrawn, or whose last correction was. It only goes to that report's opponent, and gives its reporter, winner, length, score or tally, and time, and the moment 14 days after that.
- It's only sent until that moment, and while the two have no standing report within three hours of the game.
- Within those bounds, it's always sent to whoever rejected the report, unless they also rejected a later correction that gave the same time. Finding who rejected it, and finding a report's last correction, are only tested.

For the ratings that the queries use (share/points.stet, and ratings, history and fairness.stet in src/):
- Every saved game is gone through once, in the order played, and in the order of ids for a tie. The store checks that ids are in the order reported.
- A rating is 1000, plus what was won and lost in the confirmed and overturned games. No other report has any effect on it.
- The winner gains exactly the whole points that the loser gives up, and nobody else's rating moves.
- Each game is priced from the ratings that the earlier games left, and from how many of those that count were the same pair's that week.
- A match moves just what a single game would. Put one with the same winner and time in each match's place, and everyone's rating is the same after every game.
- A bigger upset never pays less, and the favorite never stands to gain more than they could lose.
- At the same ratings, each rematch pays half as much as the game before, rounded down. All of a pair's games in one week pay at most 57 points.

For the figures that the server sends (rankings, opponents, careers and games.stet in src/):
- The rankings have everyone who has a game that counts and hasn't left, best first. A rank is one more than the number of them who are rated higher.
- A player's rating, wins, losses and points this week are those of their games. So are their rating line, and their record against each opponent or rival who is listed. The line ends at their rating, and the rivals' points add up to what they've gained.
- A player's games won and lost, in all and against each rival who is listed, are those of their single games that count and their confirmed matches.
- The opponents are everyone else who hasn't left and isn't taking a break.
- A game moves just the stake shown, if it's played that week, after every game that counts. A game that's dated earlier can move another amount, and so can this one once an earlier game starts or stops counting.
- The server prepares a game for the page with its real winner and loser, their names and earlier ratings, which of them is the reader, and its time, length and points.
- It has the reported score, or a match's tally and each game's winner and score, with the match winner's points first. An overturned one has none of those.
- A game that doesn't count is only prepared for its players and the organizers.

The reasons written about a game can only be read for its players and the organizers (src/access.stet).

### Where the proofs stop
- They take Stet's store, sign-in and time zone data on trust, and say nothing of a call that panics.
- They don't reach the page. So they don't show that someone had read the report that they decided on, or that a tick names just the reports that were drawn beside its box. Those are only tested.
- Where something is "accepted", or someone "can always" do it, the store's own checks in the next section could still refuse it.
- The rules about changes don't look back at rows that an earlier release saved.
- They believe what players report, and can't tell that one person has two accounts.
- A week is the one that's saved with a report, and the time is the server's. Limits, above, says what follows.
- The 7 days after a withdrawal are time to report, and the other rules for a report still apply. It can't name a colleague while their account is disabled.

## What's only checked as it runs
The store refuses a change that breaks one of these, and tests try to:
- Only an organizer changes someone else's profile, or sets the time zone.
- A new game's id comes after every earlier one. That's what makes ties count in the order reported.
- A game's players exist, and a player who has games isn't removed.
- No two people have the same name, capitals aside, which a unique index sees to. Two more back up the proofs about two reports for one moment and about a report's corrections, and cover older rows too.

## What's only tested
- That the amounts are Elo's.
- A player's form, their count of opponents this week, the order of opponents, rivals and equally rated players, and which games are in each list and to-do count.
- Which buttons people are offered, that they can do the rest of what they're allowed to, and that a reason is asked for and saved.
- Which report a reporter's warning of a duplicate is about, and what it says of it. Which game a refusal names, and why.
- That games from before there were matches open as single games. test/before_matches has data that the earlier build saved in a test.
- The links between a report and its corrections, and that a press is stopped if a report has just been corrected or rejected.
- That the report form keeps what was entered through other lengths and reloads, and sends just the chosen length's.
- That a new name doesn't look like someone else's.
- That a name which runs from right to left is isolated in each sentence, by share/direction.stet. No test sees the order that it's drawn in, which was checked in pictures.
- That an onlooker can't tell by any other way that a report exists or what became of it, or see anyone's email address.
- All that the screens show, that their links work, and that they fit a phone.
- People acting at once, stale screens, lost replies, crashes and restarts. Ties are tested through a restart, and with the clock set back.

A slow model (src/model.tests) works out each game's points, the rankings, the stakes and the careers. The queries are compared with it on generated games (src/history.tests), and so is the real server, through random seasons with corrections, refusals, ties and power cuts (src/season.tests). Those check who gets a notice too.

## The code
src/ is the server, site/ is the page, and both use share/. Start at src/game.stet and src/state.stet. A `Game` there is one report, of a single game or a whole match, and a correction is another. Claims about ratings are written in the words of src/ledger.stet. Run `stet accept` after changing a saved type.

Ratings aren't saved. Each query works them out from the games, which took about 3 ms for 2,000 games and 20 ms for 20,000. A tab that's showing something that depends on the time, as the first screen, a game and the desk do, asks every two seconds, so this suits an office and not a federation.

The page uses Stet's look, data tables, combobox, menus, dialog, toasts, drafts, icons and avatars. Open reports, notices, a match's games and the podium are plain lists, since they have no columns to sort or compare. A match's length is chosen with radio buttons, since it's a form's field. It leaves out tabs, since each screen has an address; tooltips and shortcuts, since it's meant for a phone beside the table; and relative times, since an opponent confirms a game's exact time. The time zone is a plain select, since it's set once. It doesn't use `calls.deciding_on`, which lives in a row, since a report's row moves from list to list. site/src/decider.stet does that job for a whole screen. Stet has no chart here, so the rating line is our own SVG.

## Putting it online
Stet's pages are experimental, and `stet doc KNOWN.pages` lists their known bugs.

For a hosting service, run `stet release --verify --target x86_64-linux-gnu` and then `stet deploy docker`, which adds a Dockerfile and out/backup. Ship everything in out/, and give it these settings. `stet doc DEPLOY BACKUPS` has the rest.
- HOST=0.0.0.0 serves other machines, and PORT is 8080 by default. HOSTS lists the names that people call it by, separated by commas, such as notes.example.com or a router's nas.lan or nas.fritz.box. The server refuses any other, apart from an address or a local name such as localhost.
- STET_BEHIND_PROXY=https says that a proxy in front of it handles TLS. With no proxy, as on a local network, set it to `none`. Passwords and cookies then travel unencrypted.
- DATA is the folder that it saves in, which has to be on a disk that lasts. After the first start, set DATA_THERE=1, so that it won't start empty if that disk is missing. Back it up with `out/backup --from FOLDER --to NEW_FOLDER`, and never with cp.
- ADMIN_EMAIL and ADMIN_PASSWORD add an admin. Use an address that's yours, since its mail can reset the password. If no admin can sign in, a new address adds another.
- SMTP is the mail relay's HOST:PORT, and SMTP_LOGIN is user:password@HOST if it needs a login. MAIL_FROM is the sender's address, and SITE_URL is where a mail's links lead.

Back up before you upgrade from a release that has no matches or no corrections, since that won't start on the newer data.
