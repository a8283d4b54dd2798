# Notes

## Open questions
None.

## Rules that always hold
1. Only the named opponent or an organizer can confirm a game, and nobody confirms their own report.
2. Only the named opponent can reject a report, and only its reporter can withdraw it.
3. Only an organizer who didn't play can give a rejected game to the other player, or throw a game out.
4. A game counts once, and only once it's confirmed. Two people never have two standing reports for the same moment.
5. You can only report a game that you played, against someone else, at a time that has passed.
6. A report is never edited or deleted, so what's confirmed is what was reported. Each decision about it is recorded for good, with who made it and when.
7. The winner gains exactly the whole points that the loser gives up, and nobody else's rating moves.
8. The bigger the upset, the more it pays, and winning never costs points.
9. The amount halves with each rematch that week. A game's week is the one that it was played in.
10. Ratings follow the order in which games were played, whatever order they were confirmed in.
11. The stake shown against an opponent is what a game against them would move, if it were played and confirmed now.
12. Once I've rejected a report, either I have at least 7 days after its withdrawal to report the game myself, or it stays open until I confirm it or an organizer settles it.
13. An organizer never makes other people's report count beside another standing report of theirs within three hours, without saying that it's a different game.

### Who may see and do what
| Who | Sees | Does |
|-|-|-|
| A visitor | Nothing | Joins, or signs in |
| A player | The rankings, their own stakes, every game that counts, and all about their own games | Reports games, answers reports that name them, withdraws their own, and edits their profile |
| An organizer | Also every report, what was written about it, and email addresses | Also decides other people's games, sets the office's time zone, and invites and disables players |
| An admin | The same | Also gives out roles |

A report that doesn't count, and anything written about a game, is seen only by its two players and the organizers.

## Other rules
- Everyone starts at 1000. A first game of the week pays by Elo's formula with K = 32, rounded: 16 between players within 10 points of each other, and always from 1 to 31.
- Every game between two people is a rematch after their first that week, whoever won. It's priced from the ratings as they then stand, and halved once for each earlier game between the two that counts that week. Halving rounds down, and reaches 0.
- A week runs from Monday to Sunday in the office's time zone, which is UTC until an organizer sets it. Changing it doesn't move games that were already reported to another week.
- "Just now" is the time on the server's clock, even if that has been set back.
- Games played at the same moment count in the order in which they were reported.
- A game has to be reported within 14 days. A report never expires, and an organizer can decide one that nobody answers.
- A game from a past week needs only its opponent's word, like any other.
- Nobody can report more than 100 games in a day, by UTC. Reports that were withdrawn or thrown out count toward that.
- A score is optional and doesn't affect the points. The winner's has to be the higher, and neither is over 99.
- A report looks like a duplicate if a standing one has the same players and winner, is within three hours of it, and has no different score. It's only saved once the reporter says that it's a different game, and they're asked again if they change it.
- If a report's players have any other standing report within three hours of it, whatever its winner or score, an organizer who didn't play has to say that it's a different game before they confirm or overturn it. That goes for unanswered and rejected reports alike. An opponent who confirms isn't asked, even if they're an organizer.
- Rejecting a report, giving it to the other player and throwing it out each need a reason.
- A report that nobody has answered can be withdrawn at any age. A rejected one can be only while its game is at most 7 days (168 hours) old, counted from when it was played. After that Withdraw isn't offered, and is refused with a message that an organizer has to settle it.
- At any age, a rejected report can be confirmed by the opponent, or settled in any of the three ways by an organizer who didn't play.
- When a rejected report is withdrawn, the player who rejected it is told on their first screen, below the opponents. The notice gives the report, who withdrew it, and the last date and time for reporting that game, with a link to report one against that colleague. It adds to no to-do count, and nobody else sees it.
- A notice shows whenever its game is at most 14 days old and the two have no standing report within three hours of it, so it comes back if such a report is withdrawn or thrown out. Each report has its own, the earliest deadline first. It shows even while its reporter's account is disabled, though no new game can then name them.
- A game that's given to the other player counts without its score.
- An organizer can throw out a game that already counts, and later games are then priced again. A game that's withdrawn or thrown out stays so, but can be reported afresh within its 14 days.
- You're ranked once one of your games counts. Equal ratings share a rank.
- Someone who is taking a break is left off the list of opponents. They keep their rank, and a game against them can still be reported.
- Organizers are trusted with accounts, even if they play. In their own games they are ordinary players.
- Someone whose account is disabled leaves the rankings, and no new game can name them. Their games still count, and they keep their name. So does an invitee who was named in a report, if their invitation is withdrawn.
- Nobody can take a name that differs from another's only in capitals, spacing, invisible characters or the width of its letters. Nor can a name be "You", show nothing, or have control characters. Anyone may keep the name that they have. Names may look alike across alphabets.
- Anyone with a confirmed email address may join.
- The first admin is called "Admin" and is taking a break, until they change their profile.
