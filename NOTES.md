# Notes

## Open questions
The brief leaves these open. Each says what the app does today.

### To answer before a release
Each of these lets someone be treated unfairly, and each cure has a cost.

- **Should a game dated to an earlier week need more than its opponent's word?** It doesn't. Two people who agree can date rematches to the past two weeks, so that three wins pay 44 points and not 26. They can also confirm a game twice, or one that they never played. An organizer can throw those out, but isn't alerted. Needing an organizer for a past week's game, or allowing fewer than 14 days, would burden honest late reports.
- **Should changing the time zone move games to other weeks?** It doesn't. So if it's changed between two games near a week's edge, both can pay in full, though they're minutes apart. Going by the current zone would mend that, but an organizer could then change past ratings by changing the zone.
- **Should an organizer who plays be trusted with accounts?** They are. They can disable a higher-rated player, who then leaves the rankings. They can also play under a second account, and settle its games. Anyone with two addresses can confirm their own wins. Invitations only, with just admins inviting and disabling, would narrow that.
- **What is "just now" if the server's clock is set back?** The clock's time. The game is then rated before ones that were really earlier, and can pay 16 where its stake was 8. Never going back would mend that, but a clock that had once been fast would then date games in the future.
- **May names look alike in different alphabets?** Yes, so "Ann" with a Cyrillic A can pass as Ann. An organizer can see their addresses and disable one. Refusing mixed alphabets would stop most of those, and some real names.

### Others
- **Is 100 reports a day enough for one person?** That's the limit. They can still add that many every day until they're disabled, and each has to be thrown out by itself.
- **Should someone who has left give up their name?** They don't. Nor does an invitee who was named in a report, so if their invitation is withdrawn and sent to another address, they need another name.
- **Is every game between two people a rematch, or only a repeat win?** Every game is, whoever won the last one.
- **Does halving stop at one point?** No. It rounds down and reaches 0, so that one colleague is never an endless supply of points.
- **May an organizer decide a game that they played in?** No. There they are a player like any other. If such a report is rejected, one of the two gives way, or another organizer settles it.
- **Who counts as a coworker?** Anyone who can reach the server and confirm an email address. README.md says how to make it by invitation only.

## Rules that always hold
1. Only the named opponent or an organizer can confirm a game, and nobody confirms their own report.
2. Only the named opponent can reject a report, and only its reporter can withdraw it.
3. Only an organizer who didn't play can give a rejected game to the other player, or throw a game out.
4. A game counts once, and only once it's confirmed. Two people never have two standing reports for the same moment.
5. You can only report a game that you played, against someone else, at a time that has passed.
6. A report is never edited or deleted, so what's confirmed is what was reported. Each decision about it is recorded for good, with who made it and when.
7. The winner gains exactly the whole points that the loser gives up, and nobody else's rating moves.
8. The bigger the upset, the more it pays, and winning never costs points.
9. The amount halves with each rematch that week. A game's week is the one that it was played in.
10. Ratings follow the order in which games were played, whatever order they were confirmed in.
11. The stake shown against an opponent is what a game against them would move, if it were played and confirmed now.
12. Once I've rejected a report, either I have at least 7 days after its withdrawal to report the game myself, or it stays open until I confirm it or an organizer settles it.
13. An organizer never makes other people's report count beside another standing report of theirs within three hours, without saying that it's a different game.

### Who may see and do what
| Who | Sees | Does |
|-|-|-|
| A visitor | Nothing | Joins, or signs in |
| A player | The rankings, their own stakes, every game that counts, and all about their own games | Reports games, answers reports that name them, withdraws their own, and edits their profile |
| An organizer | Also every report, what was written about it, and email addresses | Also decides other people's games, sets the office's time zone, and invites and disables players |
| An admin | The same | Also gives out roles |

A report that doesn't count, and anything written about a game, is seen only by its two players and the organizers.

## Other rules
- Everyone starts at 1000. A first game of the week pays by Elo's formula with K = 32, rounded: 16 between players within 10 points of each other, and always from 1 to 31.
- A rematch is priced from the ratings as they then stand, and halved once for each earlier game between the two that counts that week.
- A week runs from Monday to Sunday in the office's time zone, which is UTC until an organizer sets it. Changing it doesn't move games that were already reported to another week.
- Games played at the same moment count in the order in which they were reported.
- A game has to be reported within 14 days. A report never expires, and an organizer can decide one that nobody answers.
- Nobody can report more than 100 games in a day, by UTC. Reports that were withdrawn or thrown out count toward that.
- A score is optional and doesn't affect the points. The winner's has to be the higher, and neither is over 99.
- A report looks like a duplicate if a standing one has the same players and winner, is within three hours of it, and has no different score. It's only saved once the reporter says that it's a different game, and they're asked again if they change it.
- If a report's players have any other standing report within three hours of it, whatever its winner or score, an organizer who didn't play has to say that it's a different game before they confirm or overturn it. That goes for unanswered and rejected reports alike. An opponent who confirms isn't asked, even if they're an organizer.
- Rejecting a report, giving it to the other player and throwing it out each need a reason.
- A report that nobody has answered can be withdrawn at any age. A rejected one can be only while its game is at most 7 days (168 hours) old, counted from when it was played. After that Withdraw isn't offered, and is refused with a message that an organizer has to settle it.
- At any age, a rejected report can be confirmed by the opponent, or settled in any of the three ways by an organizer who didn't play.
- When a rejected report is withdrawn, the player who rejected it is told on their first screen, below the opponents. The notice gives the report, who withdrew it, and the last date and time for reporting that game, with a link to report one against that colleague. It adds to no to-do count, and nobody else sees it.
- A notice shows whenever its game is at most 14 days old and the two have no standing report within three hours of it, so it comes back if such a report is withdrawn or thrown out. Each report has its own, the earliest deadline first. It shows even while its reporter's account is disabled, though no new game can then name them.
- A game that's given to the other player counts without its score.
- An organizer can throw out a game that already counts, and later games are then priced again. A game that's withdrawn or thrown out stays so, but can be reported afresh within its 14 days.
- You're ranked once one of your games counts. Equal ratings share a rank.
- Someone who is taking a break is left off the list of opponents. They keep their rank, and a game against them can still be reported.
- Someone whose account is disabled leaves the rankings, and no new game can name them. Their games still count.
- Nobody can take a name that differs from another's only in capitals, spacing, invisible characters or the width of its letters. Nor can a name be "You", show nothing, or have control characters. Anyone may keep the name that they have.
- The first admin is called "Admin" and is taking a break, until they change their profile.
