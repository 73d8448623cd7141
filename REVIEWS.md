# Reviews

## 2027-01-09, at abf8cad

I read the code, and tried the built server in Chromium. I found two bugs, and neither touches the
scores or the saved games.

### Bugs

1. **With "Hide" on, a page that stalls or is cut off as it loads shows the insured rack.**
   - Input: insure a rack, play six rounds and press "Hide". Reload through a proxy that holds back the
     last 900 bytes of the game's document, which is 24 KB as it's sent, with gzip. Then do any of these:
     leave it stalled, or close the connection, and answer later requests after 2 seconds; or press the
     browser's Stop.
   - Right: the rack is never on the screen. NOTES.md says "not even for an instant as the page loads".
   - Seen: "You've secretly insured B5", and the rack's mark on the board. With nothing pressed, the
     rack showed for 121 frames, or 2 seconds, while the page reloaded itself. After Stop it showed at
     once, and was still there 15 seconds later.
   - It takes a break near the document's end, as a phone with a poor signal may have. A load that was
     only slow, or whose scripts never came, showed nothing.
2. **One player's name can turn the result backward on another's screen.**
   - Input: join as "Zed" followed by U+202E, the right-to-left override, and win a game with 12 points.
   - Right: the name is refused, or the other player reads "Zed wins with 12 points". A name shouldn't
     change the words and figures around it.
   - Seen: the headline reads "Zedstniop 21 htiw sniw". Zed's turn reads "Zednrut s'", and a crate on A6
     is logged as "Zed6A no dekcats". The tables of scores were right.

### For the owner to decide

- **A player can work out another's offers.** With two players and an odd number of racks, as on
  Stockroom, each is offered just the racks that the other isn't, apart from the forklift's. On five
  racks, one had C1 and E1, and so knew that the other had insured B1 or D1. NOTES.md says that nobody is
  told what I was offered. Should some racks always be left out of the deal?
- **A full rematch shuts out someone who is invited to it.** Ann hosts the rematch, removes Bo, who hosts
  a second, and fills her seats with robots. Cy's only button is "Go to Ann's rematch", which answers
  "Every seat in that game is taken." He isn't led to Bo's, which has room and invites him. Should a full
  rematch count as "open to them"?
- **A rematch that an older release saved can still be taken over.** Ann and Bo sat down in one under
  90d02ff. After the upgrade she removed him, and he asked again. From then on, the old game led both Ann
  and Cy to his rematch, and not hers. README.md names this gap. It only matters if such a rematch is
  still waiting to start.
- **With "Hide" on, a suggestion can be far from the best.** In the ticket's case 3, it gives "stack on
  A1, for 0 points" in place of a move worth 5, and says that it leaves out the insurance. This is the
  open question in NOTES.md.
- **On a slow link, setting out racks drops presses.** With replies taking 600 ms, "Lean south" or
  "Remove" on a second rack, half a second after the first, did nothing and gave no message.

### What held up

- A three-player match on 20 racks, against a model of the rules written for this review: all 90
  suggestions, the scores and the match table agreed, and asking sent no request. No insured rack fell in
  those games, so the ticket's case 3 was tried for the payout.
- The ticket's cases 5 and 6 in real time. After 200 seconds hidden, the title took 7 seconds.
- "Hide" with two tabs, with Back, and with a session that ended and was signed in again.
- A double click on "Suggest a move" at four window sizes, a dialog left open as play began, and leaving
  and deleting a game.
- Names of 100 characters, in Arabic and with HTML in them, on a phone's screen.
- A stranger's calls, six presses of "Next game" at once, an upgrade from the release before matches, and
  killing the server several times while robots played 21 games.
