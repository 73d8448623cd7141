# Notes

## Rules that must always hold

Who may see and do what:

- A visitor can read how to play, and sign in or join. They see no game.
- Anyone who is signed in can host a game. With a game's present code they can see its name and who
  is in it, and take a seat until it starts. An old code seats nobody, and only a rematch's guests
  need none.
- Only a game's players can see it or act in it. Staff and admins look after accounts, and have no
  more rights in a game than anyone else.
- Only the host sets out the racks, picks the forklift's rack, changes the code, chooses between one
  game and a match, adds robots, removes players, and starts or deletes the game. Any of a match's
  players may start its later games.
- Nobody seats another person, except that a match's players keep their seats for its next game.
  Nobody has two seats in a game.

Insurance:

- Nobody is told what I've insured before the crash, or what I was offered. Not even the host.
- I insure one of the racks that I was offered, and then nobody can change that, not even me. No two
  players insure the same rack.
- While I have "Hide" on, nothing on the screen gives away my insured rack between my pressing
  "Insure" and the crash, not even for an instant, however the page loads or the connection fails.

Play, in a single game and in each game of a match:

- A game starts with empty racks, and one for the forklift to bump. From then on nobody deletes it, or
  changes its players, its code, where its racks stand, which one is bumped or whether it's a match.
- Nobody moves until everyone has insured. Everyone then gets exactly ten turns, and the forklift comes.
- Nobody moves out of turn, or for me, unless a robot has my seat. Only the server moves or insures
  for a robot or a stand-in.
- A turn adds one crate of my color to a rack, or turns one rack to lean another way. It's never
  changed or taken back.
- Nobody gives my seat to a robot unless the game has waited for me longer than its time limit.
  The clock restarts at the start, when the last player insures and at each move, and at no other
  time.
- Once a stand-in has a turn whose time is up, it plays that turn, so nobody can hold up a game.
- The forklift's rack falls first. A falling rack topples every rack within as many squares as it
  has crates, in the direction that it leans. Nothing else falls, and no rack falls twice.
- I score a point for each of my crates that's still standing, and a point for every crate, of any
  color, on my insured rack if it fell.

Suggestions, matches and names:

- A suggestion is always a legal move, and there's no luck in it. Asking makes no move and doesn't
  restart the clock, and no other player can tell that I asked.
- In a match, everyone moves first in exactly one game and last in exactly one, with the same players
  and floor throughout. No game is skipped or started twice, and the rules about insurance hold in each.
- My total is exactly the sum of my scores in the match's finished games.
- No player's or game's name changes how the text around it reads, even in the tab's title.

## Other rules

Racks and play:

- A rack leans north, east, south or west, and holds any number of crates. An empty one can be toppled,
  and topples nothing. A fall reaches over other racks, standing or fallen, as far as the wall.
- Everyone sees the forklift's rack before they insure. It can be stacked and turned like any other.
- Each player is offered as many racks as go round evenly. They're dealt, and not freely chosen, since
  refusing a rack because it's taken would give away a secret.
- Players move in the order that they sat down, so the host is first, except in a match's later games.
- Players who tie for the highest score share the win.

Invitations and rematches:

- Any player can pass on the invitation. Removing a person changes its code, as "New code" does, and
  both first warn that the invitations already sent will stop working.
- "Their code" also takes a link, which does just what the code in it does, and on this site. That's
  `http://` or `https://`, any site's name, `/join/` and the code. It may have spaces around it, and
  a "?" and more after it. Anything else is taken for a code.
- The first player to ask for a rematch hosts it, and the others are seated when they ask too. Asking
  again leads back to one's seat. The host can switch a match's rematch to one game.
- Someone who was removed from the rematch, or asks after it has started, gets a second one on the
  same terms. A player who has a seat in neither is led to the older, if they're still invited to it
  and it hasn't started.

Time and stand-ins:

- The host gives each turn, and the insuring, a limit of 2 minutes or a day. The clock keeps running
  while the server is down, but none runs between a match's games.
- Nothing happens by itself when a player's time is up, but any other player may then have a robot
  stand in. Asking for one's own stand-in is the way to leave a game that has started.
- A robot, or a stand-in whose player hadn't insured, picks one of the offers at random. A player who
  has a stand-in still scores.
- Once a match's next game has started, stepping away and coming back are done there. If every person
  has a stand-in between games, the match waits until one of them goes on.

Suggestions:

- "Suggest a move" is there only on my own turn, and not while a stand-in has my seat. I can ask as
  often as I like.
- Ties go to the move that leaves the fewest of other players' crates standing, then to stacking
  before turning, then to the first rack in reading order, and then north, east, south, west.
- It replaces my draft with that move, and says "Suggested: turn C3 south, for 4 points", which a
  screen reader hears each time that I ask. I still confirm the move, or draft another.
- The line goes once the draft changes. If my turn ends or a stand-in takes my seat, the suggested
  draft goes with it, and neither comes back until I ask again.

"Hide":

- As a page loads, it says "Your insurance is loading…" and acts as if "Hide" were on, until the
  browser has said whether it is. Pressing "Show" ends that wait.
- With it on, choosing ends at the press of "Insure". Until the reply, my offers all look alike and
  can't be picked, and the button reads "Insuring…". If it wasn't saved, I choose again with nothing
  picked. At the press and at the reply, the focus goes from any of my offers to the forklift's rack.
- A suggestion that I ask for with it on says that it leaves out my insurance, and stays if I press
  "Show". Pressing "Hide" takes away the line and the draft of one that I asked for with it off,
  whether or not my payout made a difference.

Matches:

- "One game" is the default, and the lobby and the invitation show which the host has chosen. Robots
  count toward a match's number of games.
- In each later game, whoever moved first moves last, and the rest move up. Players keep their colors,
  and offers are dealt afresh. The screen says "Game 2 of 3", and shows the order of play.
- After each crash but the last, "Next game" replaces "Play again", and pulls nobody else away from the
  crash. Once a later game exists, the button reads "Go to game N".
- If a later game starts while my tab is hidden on a crash, its title begins "Game N has started"
  within 30 seconds, until I look at it. N is the latest game, and the tab stays on the crash.
- From the first crash on, every game's screen has the match table, with the best player first. A
  column's heading opens that game. Once the table has every game, it says who won the match, and with
  how many points.
- While I watch a collapse, the table leaves out that game until I see its scores. It has any other
  game that has finished, even a later one, and isn't shown if there's none.
- A shared win counts as a game won. Players who are level share the place, and are listed in seating
  order.
- A match's row in my list opens its latest game. Until its last crash it counts as one unfinished
  game, so the limit of 30 never stops a next game. Between games it's waiting for each person who
  has no stand-in. Once it's finished, the list has my place and total for the match.

The screen:

- During play, the board shows what would fall if the forklift came now. The standings count my own
  insurance, and nobody else's.
- Whoever has the game open at the last move watches the collapse before they see the scores. It
  waits while their tab is hidden.
- If a change to the game removes or disables what had the focus, the focus goes to the square that
  I last played, or to the forklift's rack before my first move. The start and the last policy each
  replace the board and the cards beside it. During the set-up, it goes back to the square that I was
  on. The crash screen never takes it, and moving it only scrolls the page if I was using the keyboard.
- A name in Arabic or Hebrew reads from right to left. Characters that force a direction, such as
  U+202E, are saved with a name but have no effect, even within it.
