# Reviews

## 2027-01-08, after corrections (fa969a7)
I read the server, the page and the claims, and then tried the real page and server in scenes, with pictures from Chromium. I tried:
- correcting single games and matches, with reloads, Back, a double click, removed rows, odd scores and dates, and a phone's width
- late and lost replies, going offline, a restart, a power cut, and the clock set back
- a correction that arrives while the opponent or an organizer is deciding, and a decision that arrives during a correction
- strangers on the built server, disabled and invited accounts, odd names, addresses, time zones and page sizes

I found three bugs, all on the page. I found no game that counts twice through its corrections, no wrong rating, no lost report and no leak. I didn't time a large history again.

Below, Ann and Bo start at 1000, Olga is an organizer, and times are on 1 March in UTC.

### Bugs

**1. When a rejected report is corrected, the next press isn't stopped, so a result can be confirmed unread.**
- Input: Ann reports losing to Bo 7–11, and Bo rejects it. Bo has his first screen open, which offers Confirm on "You beat Ann 11–7". Ann corrects it to a win by 11–7. Three seconds later, Bo presses Confirm once.
- Right: the press is stopped, and nothing counts. NOTES.md: "If a correction arrives while its opponent or an organizer has the report in a list on their screen, their next press on it is stopped."
- What it did: "Confirmed. The game now counts." Ann has 1016 and Bo 984, and only an organizer can undo that. The same happens to Olga, if she has the report under "To settle" on the desk. The button does move a little, by about 50 pixels on Bo's phone. If the report was unanswered, the press is stopped as it should be.

**2. An organizer's "This is a different game" carries over to a correction, beside a report that she was never warned of.**
- Input: Ann has confirmed wins over Bo at 08:00 (11–2) and 18:00 (11–9), and an unanswered one at 09:00 (11–7). On the desk, Olga presses Confirm, is warned of the 08:00 game, and ticks the box. With that dialog open, Ann corrects the time to 18:01. Olga presses Confirm, is told that something has changed, and presses it again.
- Right: she's warned of the 18:00 game, and has to say that it's a different one. Rule 13 in NOTES.md asks for that, and the warning is to give the other report's result and time.
- What it did: the dialog kept the tick and the warning about 08:00, and didn't show the new time, so nothing in it had changed for her to check. The report then counted, one minute from the other, and Ann had three wins.

**3. A score is drawn backwards after a name in Arabic or Hebrew.**
- Input: a player is called محمد or דני. Ann reports beating them 11–7, and Olga opens the desk. It only shows in a picture, since the page's text is in the right order.
- Right: "Ann beat", the name, and then "11–7", as for any other name.
- What it did: it drew "Ann beat 7–11" and then the name. A name in Latin letters does it too if it ends in the invisible U+200F, which is accepted: Ann's 3–1 win over such a Cy was drawn as "Ann beat Cy1–3 in a best of 5".

### For the owner to decide
README.md or NOTES.md allows each of these. I tried them, and they could hurt a player.
- **A correction hides a dispute from the organizer.** Bo rejects Ann's 11–7 with "I won that", and she makes it 11–8. The desk then offers Confirm and Throw out, with no word of his rejection, and refuses Overturn until he rejects it again. She can do that each time.
- **A correction can close a dispute by becoming another game.** Bo rejects Ann's win, and she makes it a loss four days earlier. Once he confirms that, there's nothing to settle and he gets no notice.
- **An ordinary rematch hides the notice of a withdrawal.** They have a confirmed game at 12:00. Bo rejects Ann's report of a second at 12:20, and she withdraws it. Bo was told that an organizer would settle it, and is never told otherwise.
- **A loss that nobody answers can vanish.** Ann reports losing, and withdraws it after 15 days. Bo gets no notice, and it's too late for him to report it.
- **Reporting again, in place of correcting, can count a game twice.** Ann sends 11–7, and a minute later 11–9, with no warning. Bo confirms both with none, and she has 1023.
- **A reload can empty a match's form with no notice,** once one of its games has been changed or removed. All three games that I had entered were gone.
- **The only organizer's rejected report is stuck after 7 days.** She can't withdraw it and nobody can settle it, unless the opponent gives in.
- **Rematches can escape the halving.** Three wins dated to three weeks paid 44. A rematch five minutes later paid 15 after a change of time zone, and one whose stake was 7 paid 16 after the clock was set back.
- **Accounts and names are trusted.** Olga disabled Bo, who was above her, and became first. Bo could call himself "Ann" with a Cyrillic A.

## 2027-01-08, a second look (332828c)
I looked where the review above didn't, in scenes and by driving the built server from Chromium with a mouse, keys and touch. I tried:
- picking an opponent, changing the length, reloads, double taps, and rows that move under a finger
- corrections from six time zones, and a zone that changes with the form open
- joining while invited, being demoted or signed out mid-screen, Back after signing out, and names that look the same
- upgrading data that the build before corrections saved, going back to that build, and a journal cut short
- 200 players and 19,800 reports, where the eight queries that I timed took at most 30 ms, a restart took 0.2 s, and the points added up

I found four more bugs, and no miscalculated rating, lost report or leak. The three above are still open, as the code hasn't changed. I didn't try `stet release`, a backup or a real mail relay. The players and times are as above.

### Bugs

**4. A player can take a name that's drawn just like a colleague's, like "You", or as nothing.**
- Input: on his profile, Bo saves the name "Ann" followed by U+FFFC. U+FFFB there works too, and so does a hair space, U+200A, after the A. Others save "You" with U+200A after the Y, and U+FFF9 alone.
- Right: each is refused. NOTES.md: "Nobody can take a name that differs from another's only in capitals, spacing, invisible characters or the width of its letters. Nor can a name be "You", show nothing, or have control characters." None of these uses another alphabet, which is the one exception that it gives.
- What it did: it saved them all. In a picture, the list of opponents had four rows of "Ann", a "You" and a blank. With U+FFFC, the report form offered "Ann" twice. Cy picked the second and reported a loss, and Bo confirmed it. Bo then had 1016, and Ann 1000.

**5. An organizer's "This is a different game" covers a report that arrives after she ticks it, so one game counts twice.** This is like bug 2, but nothing is corrected and no press is stopped.
- Input: Ann has a confirmed win over Bo at 06:00. She reports another at 08:00, which Bo rejects. On the desk, Olga chooses Overturn, gives a reason, is warned of the 06:00 game, and ticks the box. With that dialog open, Bo reports the disputed game as his win at 08:01, and Ann confirms it. Five seconds later, Olga presses Overturn once.
- Right: she's warned of Bo's report, which is now the nearest, and has to say that it's a different game (rule 13).
- What it did: the dialog still told only of 06:00, and the report was overturned. Bo had two wins for one game.

**6. A reload empties a match's form, if the opponent was picked in it.**
- Input: Ann presses "Report a game" on her first screen, picks Bo, chooses Best of 3, and taps I won, I lost and I won. She changes and removes nothing, and reloads.
- Right: the three games are still there. NOTES.md: "A reload keeps the games, but may not once one has been changed or removed."
- What it did: it showed a blank form for a single game, with no opponent and no notice. If she has typed scores, the games still go, and a notice quotes just the numbers. They're kept if she came by the Report button in Bo's row.

**7. Touching "Single game" erases a match's games, and silently undoes a correction's edits.**
- Input: Ann enters a best of 5 as W 11–5, L, W, W. She presses "Single game", and then "Best of 5" again. From "Best of 3", the left arrow and then the right do the same.
- Right: the four games are back. NOTES.md: "A game stays until its reporter removes it, even if a changed result or a shorter length ends the match before it."
- What it did: it showed one blank row, and "You won 0 and lost 0 so far." In a correction the old games come back instead, so the form looks whole. Ann changed game 2 from 11–6 to 11–9, pressed "Single game" and "Best of 3", changed game 1, and sent it. It was saved with 11–6.

### For the owner to decide
README.md and NOTES.md allow each of these. I tried them, and they could hurt a player.
- **The warning gives only the nearest report, which can hide the real twin.** Ann has a confirmed 11–2 win at 07:50. Bo rejects her 11–7 at 08:00, and reports it as his own 11–7 at 08:15, which she confirms. Olga overturns Ann's report, is told only of the 11–2, and rightly says that it's a different game. Bo then has two wins for one.
- **A dispute about the day gets no warning.** Bo rejects Ann's win of 27 February, and reports it as his own on the 26th, which she confirms. Olga overturns Ann's report unasked, and Bo has 1023 from one game.
- **A player's Confirm takes one tap, which they can't undo, and the rows move.** Bo tapped Confirm twice, 0.7 seconds apart, and the second tap confirmed Cy's report, which had moved up. A report with an earlier time also takes the top row's place as it arrives, and a tap one second later confirmed it. At 0.4 seconds, both were stopped.
- **After 14 days, a score can only be corrected by giving a false time.** Ann reports a game on its 13th day, and Bo rejects it a day later with "It was 11–9". That correction is refused, but is accepted once she moves the game a week later.
