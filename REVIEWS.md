# Reviews

## 2027-01-09, at abf8cad

I read the code, and tried the built server in Chromium. I found two bugs, and neither touches the
scores or the saved games.

### Bugs

1. **With "Hide" on, a page that stalls or is cut off as it loads shows the insured rack.**
   - Input: insure a rack, play six rounds and press "Hide". Reload through a proxy that holds back the
     last 900 bytes of the game's document, which is 24 KB as it's sent, with gzip. Then do any of these:
     leave it stalled, or close the connection, and answer later requests after 2 seconds; or press the
     browser's Stop.
   - Right: the rack is never on the screen. NOTES.md says "not even for an instant as the page loads".
   - Seen: "You've secretly insured B5", and the rack's mark on the board. With nothing pressed, the
     rack showed for 121 frames, or 2 seconds, while the page reloaded itself. After Stop it showed at
     once, and was still there 15 seconds later.
   - It takes a break near the document's end, as a phone with a poor signal may have. A load that was
     only slow, or whose scripts never came, showed nothing.
2. **One player's name can turn the result backward on another's screen.**
   - Input: join as "Zed" followed by U+202E, the right-to-left override, and win a game with 12 points.
   - Right: the name is refused, or the other player reads "Zed wins with 12 points". A name shouldn't
     change the words and figures around it.
   - Seen: the headline reads "Zedstniop 21 htiw sniw". Zed's turn reads "Zednrut s'", and a crate on A6
     is logged as "Zed6A no dekcats". The tables of scores were right.

### For the owner to decide

- **A player can work out another's offers.** With two players and an odd number of racks, as on
  Stockroom, each is offered just the racks that the other isn't, apart from the forklift's. On five
  racks, one had C1 and E1, and so knew that the other had insured B1 or D1. NOTES.md says that nobody is
  told what I was offered. Should some racks always be left out of the deal?
- **A full rematch shuts out someone who is invited to it.** Ann hosts the rematch, removes Bo, who hosts
  a second, and fills her seats with robots. Cy's only button is "Go to Ann's rematch", which answers
  "Every seat in that game is taken." He isn't led to Bo's, which has room and invites him. Should a full
  rematch count as "open to them"?
- **A rematch that an older release saved can still be taken over.** Ann and Bo sat down in one under
  90d02ff. After the upgrade she removed him, and he asked again. From then on, the old game led both Ann
  and Cy to his rematch, and not hers. README.md names this gap. It only matters if such a rematch is
  still waiting to start.
- **With "Hide" on, a suggestion can be far from the best.** In the ticket's case 3, it gives "stack on
  A1, for 0 points" in place of a move worth 5, and says that it leaves out the insurance. This is the
  open question in NOTES.md.
- **On a slow link, setting out racks drops presses.** With replies taking 600 ms, "Lean south" or
  "Remove" on a second rack, half a second after the first, did nothing and gave no message.

### What held up

- A three-player match on 20 racks, against a model of the rules written for this review: all 90
  suggestions, the scores and the match table agreed, and asking sent no request. No insured rack fell in
  those games, so the ticket's case 3 was tried for the payout.
- The ticket's cases 5 and 6 in real time. After 200 seconds hidden, the title took 7 seconds.
- "Hide" with two tabs, with Back, and with a session that ended and was signed in again.
- A double click on "Suggest a move" at four window sizes, a dialog left open as play began, and leaving
  and deleting a game.
- Names of 100 characters, in Arabic and with HTML in them, on a phone's screen.
- A stranger's calls, six presses of "Next game" at once, an upgrade from the release before matches, and
  killing the server several times while robots played 21 games.

## 2027-01-09, at d33b256

The code is as the review above found it, so I looked elsewhere: at what the browser saves, at accounts,
at lost replies and at the data folder. I found one new bug, on the page, and none in the scores or the
saved games. I didn't try the two above again.

### Bugs

1. **If the browser is killed soon after "Hide" is pressed, the next load shows the insured rack.**
   - Input: sign in, insure a rack and play a few turns. Start Chromium afresh on that profile, open the
     game, wait 15 seconds and press "Hide". After 10 seconds more, kill all of Chromium's processes with
     SIGKILL, as a crash would end them. Start it on the same profile, and go straight to the game's
     address.
   - Right: the rack is never on the screen. README.md says that the browser remembers "Hide" until you
     press "Show", and NOTES.md says "not even for an instant as the page loads".
   - Seen: "You've secretly insured B3", and the rack's mark on the board. The page then changed to "Your
     insurance is hidden" with nothing pressed, so the browser had kept the choice. The rack showed for 5
     to 7 frames, or about a tenth of a second. With the scripts not cached, on a link with 500 ms of delay
     and 50 KB a second, it showed for 160 frames, or 2.7 seconds.
   - It showed with the kill 2, 10, 20 and 30 seconds after the press. It didn't after 45 or 70 seconds,
     after a normal quit, or when the game was opened from the list. Unlike the first bug above, it needs
     no fault in the network.

### For the owner to decide

- **With "Hide" on, a lost reply leaves the insured rack on the screen.** Ann pressed "Insure B3", the
  server saved it, and her connection dropped before the reply. A minute later, her screen still had B3
  picked and the button "Insure B3", with a notice that it may not have been saved. README.md allows the
  offers "while you're choosing". Should that end at the press?
- **A slow game's result can be hard to find.** "Finished" goes by when a game was created, and not by
  when it ended. A game that I hosted first and finished last was on the list's last page. So ten quick
  games during one with a day for each turn would keep its result off the first page.
- **Two players can have the same name.** A second Ann took a seat, and the game was listed as "Ann, Bo
  and Ann". Headlines and buttons give only a name, with no color.
- **The first collapse can have a match table,** though NOTES.md says that it has none. Ann's tab was
  hidden from before game 1's crash until the match was over. She then watched that collapse beside "The
  match so far", with games 2 and 3. It gave away nothing of game 1.
- **An invitation's link is refused in "Their code",** with "No game has that code. Ask the host for a new
  invitation", though the link is good.
- **Long names spill in two places.** A word of about 50 letters overflows the heading of the "Delete"
  and "Remove" dialogs. One's own name of over 70 pushes "Sign out" partly off a window 840 pixels wide.

### What held up

- Joining from an invitation's link, with an address that was new, taken or already invited, and with a
  short password. Disabling a player, or changing their password, covered their open game within 4 seconds.
- Plain http under a local name, with "Copy link" and "Hide". After a sign-out in one tab, neither another
  tab nor Back showed that player's game.
- A lost reply to the last move, a last move made while the page was loading, and a move sent late after
  a stand-in had played that turn. No notice about a lost policy named its rack.
- The focus around stand-ins, dialogs and the lobby, quick presses while setting out racks, a double tap
  on "Remove", and a rematch that was deleted under its guest.
- Each stage of a six-player match, at five window sizes, apart from the long names above and 12 pixels
  of sideways scrolling in the narrowest set-up screen.
- 4,001 finished games were each listed once, and the server restarted on them in 0.3 seconds. It refused
  a data folder that was in use or had a flipped bit, and warned of one that was cut short.

`stet release` passed, but this copy of Stet lacks the tools for `--verify` and `stet deploy docker`. So
backups weren't tried, and nor was any browser but Chromium.
