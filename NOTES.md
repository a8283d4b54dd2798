# Notes

## Open questions
None.

## Rules that always hold
A report is of a single game or of a match. What these notes say of a game goes for a whole match too, unless they say "single game" or speak of a match's games.

1. Only the named opponent or an organizer can confirm a game, and nobody confirms their own report.
2. Only the named opponent can reject a report, and only its reporter can withdraw or correct it.
3. Only an organizer who didn't play can give a rejected game to the other player, or throw a game out.
4. A game counts once, and only once it's confirmed. Two people never have two standing reports for the same moment.
5. You can only report a game that you played, against someone else, at a time that has passed.
6. A report is never edited or deleted, so what's confirmed is what was reported. A correction is a new report, which replaces it. Each decision about it is recorded for good, with who made it and when.
7. The winner gains exactly the whole points that the loser gives up, and nobody else's rating moves.
8. The bigger the upset, the more it pays, and winning never costs points.
9. The amount halves with each rematch that week. A game's week is the one that it was played in.
10. Ratings follow the order in which games were played, whatever order they were confirmed in.
11. The stake shown against an opponent is what a game against them would move, if it were played and confirmed now.
12. Once I've rejected a report, either I have at least 7 days after its withdrawal to report the game myself, or it stays open until I confirm it or an organizer settles it. That holds however it's corrected in between.
13. An organizer never makes other people's report count beside another standing report of theirs within three hours, unless she was shown that one when she said that it's a different game.
14. Every saved match could have been played: its reported winner won its last game and exactly as many as it takes, and the loser won fewer.
15. A match counts whole and once, or not at all. It moves just the points that a single game with that winner and time would, however its games went.
16. However often I correct my report, that game counts once at most.
17. A correction that's refused leaves my report just as it was.
18. If a correction arrives while I have its report in a list on my screen, rejected or not, my next press never decides it.
19. Changing the length never loses or undoes anything that I entered.

### Who may see and do what
| Who | Sees | Does |
|-|-|-|
| A visitor | Nothing | Joins, or signs in |
| A player | The rankings, their own stakes, every game that counts, and all about their own games | Reports games, answers reports that name them, withdraws or corrects their own, and edits their profile |
| An organizer | Also every report, what was written about it, and email addresses | Also decides other people's games, sets the office's time zone, and invites and disables players |
| An admin | The same | Also gives out roles |

A report that doesn't count, and anything written about a game, is seen only by its two players and the organizers.

## Other rules
- Everyone starts at 1000. A first game of the week pays by Elo's formula with K = 32, rounded: 16 between players within 10 points of each other, and always from 1 to 31.
- Every game between two people is a rematch after their first that week, whoever won. It's priced from the ratings as they then stand, and halved once for each earlier game between the two that counts that week. Halving rounds down, and reaches 0.
- A week runs from Monday to Sunday in the office's time zone, which is UTC until an organizer sets it. Changing it doesn't move games that were already reported to another week.
- "Just now" is the time on the server's clock, even if that has been set back.
- Games played at the same moment count in the order in which they were reported. A correction was reported when it was sent.
- A game has to be reported within 14 days. A report never expires, and an organizer can decide one that nobody answers.
- A game from a past week needs only its opponent's word, like any other.
- Nobody can report more than 100 games in a day, by UTC. Each correction counts toward that, and so do reports that were withdrawn, replaced or thrown out.
- A score is optional and doesn't affect the points. The winner's has to be the higher, and neither is over 99.
- A report is of a single game, which is the default, or of a best of 3, 5 or 7. For a match, the reporter gives who won each game, in order, and any of their scores. Those decide the winner.
- A match ends when someone has won 2, 3 or 4 games. One that's unfinished, or has a game after the deciding one, is refused. The refusal names the first game that's at fault, if one is, and the form keeps what was entered.
- The form asks for a match's next game until it's decided. A game stays until its reporter removes it, even if a changed result or a shorter length ends the match before it.
- The form keeps a single game's result and scores apart from a match's games, and only checks and sends what belongs to the chosen length.
- What's entered in the form stays on that device, for that account, through reloads and until it's sent, canceled, discarded or left for six months. It comes back by itself, with a note, if the form is opened in the same way. A form that starts with another opponent, length or time only offers it.
- A match has one time, when it ended. It's one report for the day's limit and the counts of open reports, one meeting for the halving, and one win or loss in a player's record, form and rating line.
- A match is always shown with its length and tally. Its own screen, and anywhere it can be confirmed, also give each game's winner and any score, with the match winner's points first.
- A player's screen gives their games won and lost, in all and against each rival. Those are the single games that count, overturned or not, and the games of confirmed matches.
- Whatever was saved before there were matches is a single game.
- A report looks like a duplicate if its players have a standing one within three hours of it, and either is a match or they have different reporters. Two single games from one reporter also need the same winner and no different score. It's only saved once the reporter says that it's a different one, and they're asked again if they change it.
- If a report's players have any other standing report within three hours of it, whatever its winner or score, an organizer who didn't play has to say that it's a different game before they confirm or overturn it. That goes for unanswered and rejected reports alike. An opponent who confirms isn't asked, even if they're an organizer.
- Both of those warnings give another report's reporter, result and time. If it was overturned, they say so, and give the result that counts. An organizer's lists every one, nearest in time first, and then first reported. A reporter's gives just one: of those that call for a warning, the first in that order.
- An organizer's tick covers just the reports that were listed, for just that version of the report. If it has been corrected when she presses, or an unlisted report stands that near, nothing is decided. She's warned afresh of any that are near, with the box clear, and an open dialog keeps her reason. A report's own screen stays with that version, so there she's told that it was replaced, and is warned on the correction's.
- The dialog for a decision gives the time of the report that's being decided.
- The lists of open reports call the reader "you". Each under "Waiting for someone else" names its opponent while it's unanswered, and "an organizer" once it's rejected. The record on a game's own screen gives everyone's name.
- Rejecting a report, giving it to the other player and throwing it out each need a reason.
- The reporter of an open report, unanswered or rejected, is offered Correct on their first screen and on the report's own. It opens the form with all that was reported, and anything but the opponent can be changed. A time that's left alone stays exactly as it was.
- A correction is checked as a report made now would be, but is never taken for a duplicate of the report that it corrects. So it's refused if its time is over 14 days old, even if that was left alone, and its week goes by the time zone as it's set now. One that changes nothing is refused.
- A correction starts unanswered, even if the report was rejected, and the lists of open reports say that it was corrected. The report that it corrects is then "Replaced" for good. That stays in the lists of games, as a withdrawn one does, and the two link to each other for those who may see both.
- A press that's stopped by a correction says that the report has changed, and the next one works. A rejection that someone else has just made stops a press in the same way, except on a button that it brought. A dialog stays open through either, with its reason.
- An open report can be withdrawn at any age if neither it nor a report that it corrects was rejected. Otherwise it can be only while its game is at most 7 days (168 hours) old, by its own time and by the time in each of those that was rejected. After that Withdraw isn't offered, and is refused with the reason.
- At any age, a rejected report can be confirmed by the opponent, or settled in any of the three ways by an organizer who didn't play.
- When a rejected report is withdrawn, the player who rejected it is told on their first screen, below the opponents. The notice gives the report, who withdrew it, and the last date and time for reporting that game, with a link to the form, which then has that report's opponent, length and time, rounded down to the minute, and no result. It adds to no to-do count, and nobody else sees it.
- If a rejected report is corrected and the last correction is withdrawn, the notice is the one that withdrawing the rejected report would have given. If several of one game's reports were rejected, each time that they gave has one notice, of the last.
- A notice shows whenever its game is at most 14 days old and the two have no standing report within three hours of it, so it comes back if such a report is withdrawn or thrown out. Each report has its own, the earliest deadline first. It shows even while its reporter's account is disabled, though no new game can then name them.
- A game that's given to the other player counts without its score, and a match with its length but no tally or games. If it's then thrown out, it's shown as it was reported.
- An organizer can throw out a game that already counts, and later games are then priced again. A game that's withdrawn or thrown out stays so, but can be reported afresh within its 14 days.
- You're ranked once one of your games counts. Equal ratings share a rank.
- Someone who is taking a break is left off the list of opponents. They keep their rank, and a game against them can still be reported.
- Organizers are trusted with accounts, even if they play. In their own games they are ordinary players.
- Someone whose account is disabled leaves the rankings, and no new game can name them. Their games still count, and they keep their name. So does an invitee who was named in a report, if their invitation is withdrawn.
- Nobody can take a name that differs from another's only in capitals, spacing, invisible characters or the width of its letters. Nor can a name be "You", show nothing, or have control characters. Anyone may keep the name that they have. Names may look alike across alphabets.
- Names may run from right to left. No name reorders the words or numbers around it, on any screen, warning or notice, so a result always reads from left to right as the winner, "beat", the loser and the score.
- Anyone with a confirmed email address may join.
- The first admin is called "Admin" and is taking a break, until they change their profile.
