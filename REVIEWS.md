# Reviews

## 2027-01-08, after corrections (fa969a7)
I read the server, the page and the claims, and then tried the real page and server in scenes, with pictures from Chromium. I tried:
- correcting single games and matches, with reloads, Back, a double click, removed rows, odd scores and dates, and a phone's width
- late and lost replies, going offline, a restart, a power cut, and the clock set back
- a correction that arrives while the opponent or an organizer is deciding, and a decision that arrives during a correction
- strangers on the built server, disabled and invited accounts, odd names, addresses, time zones and page sizes

I found three bugs, all on the page. I found no game that counts twice through its corrections, no wrong rating, no lost report and no leak. I didn't time a large history again.

Below, Ann and Bo start at 1000, Olga is an organizer, and times are on 1 March in UTC.

### Bugs

**1. When a rejected report is corrected, the next press isn't stopped, so a result can be confirmed unread.**
- Input: Ann reports losing to Bo 7–11, and Bo rejects it. Bo has his first screen open, which offers Confirm on "You beat Ann 11–7". Ann corrects it to a win by 11–7. Three seconds later, Bo presses Confirm once.
- Right: the press is stopped, and nothing counts. NOTES.md: "If a correction arrives while its opponent or an organizer has the report in a list on their screen, their next press on it is stopped."
- What it did: "Confirmed. The game now counts." Ann has 1016 and Bo 984, and only an organizer can undo that. The same happens to Olga, if she has the report under "To settle" on the desk. The button does move a little, by about 50 pixels on Bo's phone. If the report was unanswered, the press is stopped as it should be.

**2. An organizer's "This is a different game" carries over to a correction, beside a report that she was never warned of.**
- Input: Ann has confirmed wins over Bo at 08:00 (11–2) and 18:00 (11–9), and an unanswered one at 09:00 (11–7). On the desk, Olga presses Confirm, is warned of the 08:00 game, and ticks the box. With that dialog open, Ann corrects the time to 18:01. Olga presses Confirm, is told that something has changed, and presses it again.
- Right: she's warned of the 18:00 game, and has to say that it's a different one. Rule 13 in NOTES.md asks for that, and the warning is to give the other report's result and time.
- What it did: the dialog kept the tick and the warning about 08:00, and didn't show the new time, so nothing in it had changed for her to check. The report then counted, one minute from the other, and Ann had three wins.

**3. A score is drawn backwards after a name in Arabic or Hebrew.**
- Input: a player is called محمد or דני. Ann reports beating them 11–7, and Olga opens the desk. It only shows in a picture, since the page's text is in the right order.
- Right: "Ann beat", the name, and then "11–7", as for any other name.
- What it did: it drew "Ann beat 7–11" and then the name. A name in Latin letters does it too if it ends in the invisible U+200F, which is accepted: Ann's 3–1 win over such a Cy was drawn as "Ann beat Cy1–3 in a best of 5".

### For the owner to decide
README.md or NOTES.md allows each of these. I tried them, and they could hurt a player.
- **A correction hides a dispute from the organizer.** Bo rejects Ann's 11–7 with "I won that", and she makes it 11–8. The desk then offers Confirm and Throw out, with no word of his rejection, and refuses Overturn until he rejects it again. She can do that each time.
- **A correction can close a dispute by becoming another game.** Bo rejects Ann's win, and she makes it a loss four days earlier. Once he confirms that, there's nothing to settle and he gets no notice.
- **An ordinary rematch hides the notice of a withdrawal.** They have a confirmed game at 12:00. Bo rejects Ann's report of a second at 12:20, and she withdraws it. Bo was told that an organizer would settle it, and is never told otherwise.
- **A loss that nobody answers can vanish.** Ann reports losing, and withdraws it after 15 days. Bo gets no notice, and it's too late for him to report it.
- **Reporting again, in place of correcting, can count a game twice.** Ann sends 11–7, and a minute later 11–9, with no warning. Bo confirms both with none, and she has 1023.
- **A reload can empty a match's form with no notice,** once one of its games has been changed or removed. All three games that I had entered were gone.
- **The only organizer's rejected report is stuck after 7 days.** She can't withdraw it and nobody can settle it, unless the opponent gives in.
- **Rematches can escape the halving.** Three wins dated to three weeks paid 44. A rematch five minutes later paid 15 after a change of time zone, and one whose stake was 7 paid 16 after the clock was set back.
- **Accounts and names are trusted.** Olga disabled Bo, who was above her, and became first. Bo could call himself "Ann" with a Cyrillic A.
