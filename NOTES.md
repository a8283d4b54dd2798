# Notes

## Open questions
None.

## Rules that always hold
A report is of a single game or of a match. What these notes say of a game goes for a whole match too, unless they say "single game" or speak of a match's games. A report is *open* while it's unanswered or rejected, and *standing* while it's open or counts. Another report is *near* it if that one is standing, has the same two players, and was played within three hours of it.

1. You can only report a game that you played, against someone else, at a time that has passed.
2. Only the named opponent, or an organizer who didn't play, can confirm a report, so nobody confirms their own. Only the opponent can reject it, and only its reporter can withdraw or correct it. Only an organizer who didn't play can overturn a rejected report, which gives the game to the other player, or throw a game out.
3. A game counts only once it's confirmed or overturned, and once at most, however often its report is corrected. Two people never have two standing reports for the same moment.
4. A report is never edited or deleted, so what's confirmed is what was reported. A correction is a new report that replaces it, and one that's refused leaves it just as it was. Each decision is recorded for good, with who made it and when.
5. The winner gains exactly the whole points that the loser gives up, and nobody else's rating moves. The bigger the upset, the more it pays, and winning never costs points.
6. A game is priced from the ratings as they then stand, and halved once for each earlier game between the same two that counts that week, whoever won. Halving rounds down, and reaches 0. A game's week is the one that it was played in.
7. Ratings follow the order in which games were played, whatever order they were confirmed in. Games played at the same moment count in the order reported, and a correction was reported when it was sent.
8. The stake shown against an opponent is what a game against them would move, if it were played and confirmed now.
9. Every saved match could have been played: its reported winner won its last game and exactly the 2, 3 or 4 that it takes, and the loser won fewer. It counts whole or not at all, and moves just the points that a single game with that winner and time would.
10. Whoever rejects a report either has at least 7 days after its withdrawal to report the game, or it stays open until they confirm it or an organizer settles it, which they can do at any age. So once any version of a report has been rejected, it can only be withdrawn while its game is at most 7 days (168 hours) old, by its own time and by each rejected version's. After that Withdraw isn't offered, and is refused with the reason.
11. An organizer never makes other people's report count, answered or not, unless she has said that it's a different game from each one that's near it, whatever their winners or scores. Her tick covers just the reports that she was shown, for just that version of the report. If it has been corrected when she presses, or an unlisted report is near, nothing is decided, and she's warned afresh of any that are near, with the box clear.
12. If a correction arrives while its report is in a list on someone's screen, rejected or not, their next press never decides it. They're told that it has changed, and the press after that works. A rejection that someone else has just made stops a press in the same way, except on a button that it brought. A dialog stays open through either, with its reason.
13. Changing the length in the report form never loses or undoes anything that was entered. The form keeps a single game's result and scores apart from a match's games, and only checks and sends what belongs to the chosen length. A game stays until its reporter removes it, even if a changed result or a shorter length ends the match before it.
14. A report that doesn't count, and anything written about a game, is seen only by its two players and the organizers. Each person sees and does only what this table gives them.

| Who | Sees | Does |
|-|-|-|
| A visitor | Nothing | Joins, or signs in |
| A player | The rankings, their own stakes, every game that counts, and all about their own games | Reports games, answers reports that name them, withdraws or corrects their own, and edits their profile |
| An organizer | Also every report, what was written about it, and email addresses | Also decides other people's games, sets the office's time zone, and invites and disables players |
| An admin | The same | Also gives out roles |

## Other rules

### Ratings
- Everyone starts at 1000. A first game of the week pays by Elo's formula with K = 32, rounded: 16 between players within 10 points of each other, and always from 1 to 31.
- A week runs from Monday to Sunday in the office's time zone, which is UTC until an organizer sets it.
- You're ranked once one of your games counts. Equal ratings share a rank.
- A player's screen gives their games won and lost, in all and against each rival. Those are the single games that count, overturned or not, and the games of confirmed matches.

### Reporting
- A report never expires, and an organizer can decide one that nobody answers.
- The limit of 100 reports a day goes by UTC. Each correction counts toward it, and so do reports that were withdrawn, replaced or thrown out.
- A score is optional and doesn't affect the points. The winner's has to be the higher, and neither is over 99.
- The form starts as a single game. For a match, it asks for the next game's winner and any score until the match is decided. One that's unfinished, or has a game after the deciding one, is refused. The refusal names the first game that's at fault, if one is, and the form keeps what was entered.
- What's entered in the form stays on that device, for that account, through reloads and until it's sent, canceled, discarded or left for six months. It comes back by itself, with a note, if the form is opened in the same way. A form that starts with another opponent, length or time only offers it.
- A match has one time, when it ended. It's one report for the day's limit and the counts of open reports, one meeting for the halving, and one win or loss in a player's record, form and rating line.
- A match is always shown with its length and tally. Its own screen, and anywhere it can be confirmed, also give each game's winner and any score, with the match winner's points first.

### Warnings
- A reporter is warned of a near report, unless both are that reporter's own single games and they have different winners or different scores. The new one is only saved once they say that it's a different game, and they're asked again if they change it.
- An opponent who confirms isn't warned, even if they're an organizer.
- A warning gives the other report's reporter, result and time. If that was overturned, it says so, and gives the result that counts. An organizer's lists every near report, nearest in time first, and then first reported. A reporter's gives just the first in that order that calls for a warning.
- A report's own screen stays with that version. So an organizer who is there when it's corrected keeps her reason, is told that it was replaced, and is warned on the correction's screen.

### Deciding
- Rejecting a report, overturning it and throwing it out each need a reason, of up to 500 characters. The dialog for a decision gives the time of the report.
- The lists of open reports call the reader "you". Each under "Waiting for someone else" names its opponent while it's unanswered, and "an organizer" once it's rejected. The record on a game's own screen gives everyone's name.
- An overturned single game counts without its score, and a match with its length but no tally or games. If it's then thrown out, it's shown as it was reported.
- An organizer can throw out a game that already counts, and later games are then priced again. A game that's withdrawn or thrown out stays so, but can be reported afresh within its 14 days.

### Correcting
- The reporter of an open report is offered Correct on their first screen and on the report's own. It opens the form with all that was reported. A time that's left alone stays exactly as it was.
- A correction's week goes by the time zone as it's set when it's sent. It's never taken for a duplicate of the report that it corrects.
- A correction starts unanswered, and the lists of open reports say that it was corrected. The report that it corrects is then "Replaced" for good. That stays in the lists of games, as a withdrawn one does, and the two link to each other for those who may see both.

### The notice of a withdrawal
- When a rejected report or its last correction is withdrawn, the player who rejected it is told on their first screen, below the opponents. The notice gives the rejected report, who withdrew it, and the last date and time for reporting that game. It adds to no to-do count, and nobody else sees it.
- Its link opens the form with that report's opponent, length and time, rounded down to the minute, and no result.
- Each report has its own notice, the earliest deadline first. If several versions of one report were rejected, each time that they gave has one notice, of the last.
- A notice that a near report has hidden comes back if that one is withdrawn or thrown out. A notice shows even while its reporter's account is disabled.

### People and names
- Someone who is taking a break is left off the list of opponents. They keep their rank, and a game against them can still be reported.
- Someone whose account is disabled leaves the rankings, and no new game can name them. Their games still count.
- The first admin is called "Admin" and is taking a break, until they change their profile.
- A new name is refused if it has control characters. It's also refused if it's blank, "You" or someone else's, once capitals, the width of letters, the kind and number of spaces between words, and the characters that Unicode says to ignore are set aside. That doesn't catch every look-alike, as README.md's limits say. Anyone may keep the name that they have.
- Names may run from right to left. No name reorders the words or numbers around it, on any screen, warning or notice, so a result always reads from left to right as the winner, "beat", the loser and the score.
