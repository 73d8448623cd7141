# Notes

## Rules that must always hold

Who may see and do what:

- A visitor can read how to play, and sign in or join. They see no game.
- Anyone who is signed in can host a game. With a game's invitation they can see its name and who
  is in it, and take a seat until it starts.
- Only a game's players can see it or act in it. Staff and admins look after accounts, and have no
  more rights in a game than anyone else.
- Only the host sets out the racks, picks the forklift's rack, chooses between one game and a match,
  adds robots, removes players, and starts or deletes the game. Any of a match's players may start
  its later games.
- Only the host changes a game's code, only before it starts, and the old code then seats nobody.
- Nobody gets a seat by an invitation without that game's present code. Asking for a rematch needs
  none.
- Nobody seats another person, except that a match's players keep their seats for its next game.
  Nobody has two seats in a game.

Insurance:

- Nobody is told what I've insured before the crash, or what I was offered. Not even the host.
- Once I've insured a rack, nobody can change that. Not even me.
- I insure one of the racks that I was offered, and no two players insure the same rack.
- Nobody moves until everyone has insured.
- While I have "Hide" on, nothing on the screen gives away my insured rack between my pressing
  "Insure" and the crash, not even for an instant, however the page loads or the connection fails.

Play:

- A game that has started has a rack for the forklift to bump.
- Once a game has started, nobody changes its players, where its racks stand, which one the
  forklift bumps or whether it's a match, and nobody deletes it. Racks start empty.
- Nobody moves out of turn, or for me, unless a robot has my seat. Only the server moves or insures
  for a robot or a stand-in.
- A turn adds one crate of my color to a rack, or turns one rack to lean another way.
- A move is never changed or taken back.
- Everyone gets exactly ten turns, and then the forklift comes.
- Nobody gives my seat to a robot unless the game has waited for me longer than its time limit.
  The clock restarts at the start, when the last player insures and at each move, and at no other
  time.
- Once a stand-in has a turn whose time is up, it plays that turn, so nobody can hold up a game.

The crash:

- The forklift's rack falls first. A falling rack topples every rack within as many squares as it
  has crates, in the direction that it leans. Nothing else falls, and no rack falls twice.
- I score a point for each of my crates that's still standing, and a point for every crate, of any
  color, on my insured rack if it fell.

Suggestions:

- A suggestion is always a legal move, and there's no luck in it.
- Asking makes no move and doesn't restart the clock, and no other player can tell that I asked.

Matches:

- In a match, everyone moves first in exactly one game and last in exactly one, with the same players
  and floor throughout. No game is skipped or started twice.
- My total is exactly the sum of my scores in the match's finished games.
- Every rule about insurance, turns and the crash holds in each game of a match.

Names:

- No player's or game's name changes how the text around it reads, even in the tab's title.

## Other rules

- The floor is 6 squares by 6, and holds up to 20 racks. A rack leans north, east, south or west.
- The host picks the forklift's rack while setting out the floor, and everyone sees it before they
  insure. It can't be insured, but can be stacked and turned like any other.
- A game has 2 to 6 players, who move in the order that they sat down. The host plays, and is first,
  except in a match's later games.
- At the start, the other racks are shuffled and dealt privately as *offers*, since refusing a rack
  because it's taken would give away a secret. No rack is offered to two players, and each player
  gets as many as go round evenly. A game can't start without enough racks to offer each two.
- A rack holds any number of crates. An empty one can be toppled, and topples nothing.
- Nothing shields a rack: a fall reaches over other racks, standing or fallen, as far as the wall.
- Players who tie for the highest score share the win.
- Any player can pass on the invitation. Removing a person changes its code, and so does the host's
  "New code". Both first warn that the invitations already sent will stop working.
- "New code" keeps every seat, the floor, and the invitations to a rematch, which need no code.
- "Their code" also takes a link, which does just what the code in it does, and on this site. That's
  `http://` or `https://`, any site's name, `/join/` and the code. It may have spaces around it, and
  a "?" and more after it. Anything else is taken for a code.
- A name is saved as it was typed, and one in Arabic or Hebrew reads from right to left. Characters
  that force a direction, such as U+202E, have no effect, even within the name.
- Nobody can be in more than 30 unfinished games.
- A robot insures one of its offers at random, and never knows anyone else's insurance.
- The host gives each turn, and the insuring, a limit of 2 minutes or a day. Nothing happens by
  itself when that's up, but any other player may then have a robot stand in. A player may also ask
  for one at any time, which is the way to leave a game that has started.
- The clock keeps running while the server is down.
- A stand-in isn't told what its player has insured. If they hadn't yet, it picks one of their
  offers at random. They still score, and can take the seat back, which doesn't restart the clock.
  If their time has run out, the stand-in plays that turn first, which takes about a second.
- After the crash, the first player to ask for a rematch hosts it, with the same floor, time limit
  and robots. The others are invited, and aren't seated until they ask too. Asking again leads back
  to one's seat. Removing someone from a rematch ends their invitation to it, and nobody else's.
- Someone who was removed from the rematch, or asks after it has started, gets a second one on the
  same terms. A player who has a seat in neither is led to the older, if it's open to them.
- During play, the board shows what would fall if the forklift came now. The standings count your
  own insurance, and nobody else's.
- If a change to the game removes or disables what had the focus, the focus goes to the square that
  you last played, or to the forklift's rack before your first move. The start and the last policy
  each replace the board and the cards beside it. During the set-up, it goes back to the square
  that you were on. Otherwise it stays where it is, and the crash screen never takes it.
- Moving the focus like that only scrolls the page for someone who was using the keyboard.
- If you insure with "Hide" on, choosing ends at the press. Until the reply, your offers all look
  alike and can't be picked, and the button reads "Insuring…". If it wasn't saved, you choose again
  with nothing picked. With "Hide" off, the rack stays picked.
- At that press, and again at the reply, the focus goes from any of your offers to the forklift's rack.
- As a page loads, it says "Your insurance is loading…" and acts as if "Hide" were on, until the
  browser has said whether it is. Pressing "Show" ends that wait.
- Whoever has the game open at the last move watches the collapse before they see the scores. It
  waits while their tab is hidden.
- Finished games are kept, with no limit on how many, and can't be deleted.

Suggestions:

- "Suggest a move" is there only on my own turn, and not while a stand-in has my seat. I can ask as
  often as I like.
- It finds the legal move that would give me the most points if the forklift came straight afterward.
  Ties go to the move that leaves the fewest of other players' crates standing, then to stacking
  before turning, then to the first rack in reading order, and then north, east, south, west.
- It replaces my draft with that move, and says "Suggested: turn C3 south, for 4 points", which a
  screen reader hears each time that I ask. I still confirm the move, or draft another.
- The line goes once the draft changes. If my turn ends or a stand-in takes my seat, the suggested
  draft goes with it, and neither comes back until I ask again.
- With "Hide" on, a suggestion leaves out my payout, as the standings do, and says so. It stays if I
  then press "Show". Pressing "Hide" takes away the line and the draft of one that I asked for with
  "Hide" off, whether or not my payout made a difference to it.

Matches:

- Until the start, the host can switch between "One game", which is the default, and "A match". The
  lobby and the invitation show which. A match has as many games as players, robots included.
- Game 1 goes in seating order. In each later game, whoever moved first moves last, and the rest move
  up. Players keep their colors. The screen says "Game 2 of 3", and shows the order of play.
- Every game has the same time limit, and begins on the floor as the host set it out. Offers are
  dealt afresh, and everyone insures again.
- After each crash but the last, "Next game" replaces "Play again". The first press starts the next
  game and its insuring clock, and pulls nobody else away from the crash. No clock runs until then.
- Once a later game exists, the button reads "Go to game N", leads to the latest, and starts nothing.
- If a later game starts while my tab is hidden on a crash, its title begins "Game N has started"
  within 30 seconds, until I look at it. N is the latest game, and the tab stays on the crash.
- A stand-in stays on for the next game, unless its player takes the seat back between games or is
  the one who starts it. A player may also ask for one between games. Once the next game has started,
  both are done there. If every person has a stand-in, the match waits until one of them goes on.
- From the first crash on, every game's screen has the match table, with the best player first. A
  column's heading opens that game.
- Someone who is watching a collapse sees a table that leaves that game out, until they see its
  scores. It still has every other game that has finished, even a later one.
- The higher total places higher, and equal totals go by games won, where a shared win counts.
  Players who are still level share the place, and are listed in seating order.
- Once the table has every game, it says who won the match, and with how many points.
- A match is listed once, and opens its latest game. Until its last crash it counts as one unfinished
  game, so the limit of 30 never stops a next game. Between games it's waiting for each person who
  has no stand-in. Once it's finished, the list has one's place and total for the match.
- Only a match's last game offers a rematch. That's set to "A match", which its host can change.
- Robots play as well from any place in the order.
