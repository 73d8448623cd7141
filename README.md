# Mind the Racks

Mind the Racks is a chain-reaction board game for two to six players. It's a web app with its own
server, which friends sign in to from their browsers. SPEC.md has the brief, and NOTES.md has the rules
that must always hold and the finer points of play.

## How a game goes

The host sets out empty racks on a warehouse floor, and picks the one that a forklift will bump. Friends
join by a link or a code, and robots can fill seats. At the start, each player is privately dealt a few
racks, their *offers*, and secretly insures one of them. That choice is their *policy*.

For ten rounds, players take turns to stack a crate on a rack or turn the way that one leans. Then comes
the *crash*: the forklift bumps its rack, and each rack that falls topples those within its reach. You
score for your crates that are still standing. If your insured rack fell, you also get a *payout* of a
point for every crate on it.

- "Suggest a move" drafts the move that would score you most if the forklift came next.
- "Hide" takes your insured rack off the screen, and its payout out of the standings and suggestions.
  This browser remembers it for all your games, even if you sign out, until you press "Show".
- If someone steps away or runs out of time, a robot can play for them as their *stand-in*.
- Moving last is an advantage, so the host can choose a *match*. That has a game for each player, and
  everyone moves last once.
- When a game or a match is over, "Play again" sets up a *rematch* for the same people.

## Running it

You need Stet, and Node 22.15 or later. It needs no settings, and saves its games in the folder data/.

    stet run --watch    # serves the app at http://127.0.0.1:8081
    stet test           # checks the code and runs its tests; --scripts adds those in test/
    stet prove          # proves its claims; after an edit, a few may need --thorough

### A first game, against a robot

1. Run `stet run --watch`. Once it prints `Open http://127.0.0.1:8081`, open that address.
2. Press "Create an account". Enter `ann@example.com`, the name `Ann` and the password `mind-the-racks`,
   and press "Join".
3. The server prints a code in place of mailing it. Enter yours under "Code", and press "Join" again.

       mail: not sent, to "ann@example.com": "Your code to join"
       mail:   rhgi-8u28-sfwr

4. Press "Set out the racks", and pick the ready-made floor "Stockroom". Press "Add a robot", which seats
   Stax, and then "Start the game".
5. Pick one of the four racks under "Your offers". If that's B2, the button reads "Insure B2". Press it.
6. When the page says "Your turn", pick B5 on the board and press "Stack on B5". Stax answers in a moment.
7. On each of your other nine turns, press "Suggest a move", and then the button that makes the move.
8. Watch the racks fall, and then read the scores. The deal and the robot's moves are partly luck, so
   yours will differ from these.

       You win with 9 points!

       Player                          Safe   Payout   Total
       Ann    Insured B2, which fell      0        9       9
       Stax   Insured C5, which fell      2        3       5

## Limits that a player can meet

- The floor is 6 squares by 6, and holds up to 20 racks. Nobody can be in more than 30 unfinished games.
- Nobody else is offered the racks that you are, so you can work out something about their offers. With
  two players and an odd number of racks, as on Stockroom, you know exactly what the other's are.
- An invitation doesn't hold a seat. A full rematch turns away someone who is invited to it, even if a
  second rematch has room for them.
- In a rematch that an older release saved, removing one person ends everyone's invitation.
- On a slow link, a quick press can be dropped with no message, as when you set out racks one after
  another. So can a press that's made before the page has finished loading.
- "Finished" lists games by when they were created, and not by when they ended. So a slow game's result
  may be on a later page.
- Two players can have the same name, and headlines and buttons don't tell them apart.
- Very long names overflow the "Delete" and "Remove" dialogs, and your own can push "Sign out" partly
  out of a narrow window.
- A hidden tab's title says when it's your turn, or when a match's next game has started. It can't if
  the browser has put the tab to sleep, as a phone's may.

"Hide" has limits of its own:

- With it on, a suggestion can miss a move that would pay you more.
- You still see your offers until your choice is saved, and your pick until you press "Insure". The
  crash still reveals everything.
- It doesn't reach your other devices, or anyone else who signs in on this browser. A tab that's already
  open may not change until it's next loaded.
- If the browser can't save anything, a press only lasts until the page is next loaded.
- A browser that crashes just after a press, before that has reached its disk, forgets the press. It
  then goes by the one before, so it may show your rack.
- With it off, your insurance appears a moment after the rest of the page.

## What's proved, and what's only tested

In short, it's proved that the collapse and the scores follow the rules, that nobody moves out of turn or
changes a policy, and that none of the game's calls tells you another's policy before the crash. Accounts
and the page are only tested. Each topic below gives the details, in up to three strengths:

- What's *proved* holds for every input, and a limit on who may change a saved game, or how, holds for
  every route and job. The proofs are about the game's rules and the server. They take Stet's store and
  sign-in on trust, and say nothing of a call that stops on an internal error.
- What's *checked* is tested by the server on every call, which fails if it's false.
- What's *only tested* holds in the cases that the tests try. They have several people act at once, lose
  replies, restart the server, and call it as a stranger and as an admin.

### The collapse and the scores

These are proved:

- A move is legal just when it adds a crate to a rack or changes the way that one leans.
- Each rack has just the crates that were stacked on it, in the colors of those whose turns they were.
  It leans as it was last turned.
- The bumped rack falls first. A falling rack topples every rack within as many squares as it has crates,
  in the direction that it leans. Nothing else falls, and none falls twice.
- The result that the server sends gives each player their own crates on standing racks, plus all those
  on their own insured rack if it fell. Their place is behind just those who scored more.

### Setting up

These are proved:

- A game is only changed by its players and robots, or by someone who is joining it. Its screen is sent
  to its players and nobody else, with each name at its own seat. Your lists have only your own games.
- People only seat themselves, and nobody has two seats.
- Joining by invitation takes the game's code, though it isn't proved that a code is hard to guess. Until
  the start, the host can get a new code, and nothing else about that game changes.
- Only the host changes the floor or the code, chooses a match, adds robots, removes others, or starts
  or deletes the game.
- A game can be started just when it has a rack to bump, at least two players, and two more racks for
  each. After that its players, floor, code and time limit are fixed, and so is whether it's a match.

It's checked that a floor has at most 20 racks and one to a square, that a game has at most 6 players, and
that a new code differs from the old. That nobody has two seats rests on two more checks: a new robot's id
is unused, and no robot has the id of the person who asks for a rematch.

It's only tested that the floor ends up as the host asked, that a good invitation gets a seat, that the
right player is unseated, and that removing someone changes the code. So are what an invitation shows, the
limit of 30 games, and that your lists leave no game out.

### Insurance and its secrecy

These are proved:

- Each player is offered at least two racks, never the forklift's or another player's, and insures one of
  them. So no two players insure the same rack.
- A legal policy is saved as it was sent, and is never changed or withdrawn. Nobody else makes it, unless
  a robot has that seat.
- None of the game's 24 calls tells you another player's offers, or their policy before the crash, by an
  answer or by a refusal. Nor does any copy a secret into a game or a name, where others could read it.
  A test fails if a call is added and isn't listed as having this proof.
- A robot's moves depend on no secret but its own, and a stand-in's on none.
- The shuffle that deals the offers is given a new random number, and not anything that a player could know.

The proofs don't cover what you can work out from your own offers. They say nothing of timing, the log or
the routes for accounts, and whoever can read the server's data folder can read the policies.

It's only tested that the shuffle is fair, and that a robot is as likely to insure one offer as another.
So is that the routes for accounts give away no insurance, by playing a scene twice with different
policies, and twice with different deals.

### Turns, time and stand-ins

These are proved:

- Nobody moves out of turn, before everyone has insured or after ten rounds. A legal move is saved as it
  was sent, and is never taken back.
- Only the server moves or insures for a robot or a stand-in. That takes on trust that no account is
  given the id "robots".
- The clock restarts at the start, at the last policy and at each move, and at no other time.
- A player who is out of time or steps away can be given a stand-in. Nobody hands another's seat to a
  robot before their time is up.
- The player can take the seat back, except while the stand-in has a turn whose time is up. Stepping away
  and coming back work between the games of a match too.

It's only tested that robots and stand-ins take their turns, how well they play, and that they play alike
whichever seat moves first.

### Suggestions

These are proved:

- If there's a rack, the search finds a legal move, and gives the points that it would score if the
  forklift came next. With "Hide" on, those points leave out your payout.
- That move beats every other legal move, on points or else by the ties in NOTES.md, so there's no luck in it.
- The button's own code makes no call to the server.

It's only tested that the rest of the page sends nothing when you ask.

### Matches

What's proved of the scores, insurance and turns holds in each game of a match. These are proved too:

- Any of a match's players can go on from any crash but its last, and nobody else can. That starts the
  next game if there's none yet, and otherwise changes nothing. No game starts before the one before it
  has crashed.
- The next game has the same seats, floor and time limit, and begins with no moves or insurance. Stand-ins
  stay on, except for the player who starts it.
- No game is skipped or started twice, and there are never more games than players. The first move passes
  on by one seat with each game, so everyone moves first once and last once.
- Each game's screen is sent the points of every finished game of its match, once each, and of no other.
- A total is the sum of that player's points, and their place is behind just those with a higher total, or
  the same total and more wins. A total in your list of games is your own, from the same points.

It's also checked that a match has no more games than players, and that a later game has enough racks to deal.

It's only tested that a match is listed and counted once, whom it's waiting for, and that "Go to game N"
leads to its latest game.

### Rematches

These are proved:

- A new rematch has the last game's floor, time limit and robots, and is a match if that was. It invites
  just the last game's people, and only its host is seated. In a match, only the last game has one.
- Asking for a rematch only leads to one that you have a seat in or are invited to. While there is such a
  game, even a full one, asking makes no new one.
- While a rematch is being set up, a player from the last game loses their invitation just when the host
  removes them. This isn't proved of a rematch that an older release saved.

It's only tested that asking for a rematch succeeds, which of several a player is led to, and that one
from an older release keeps its invitations when it gets a new code.

### Saved games

The rules about changes are also checked before each change is saved. A new build won't start on older
games in which someone has two seats, the forklift has no rack, a match's games don't follow one another,
or the insurance breaks the rules about offers above.

### Accounts and the page

Accounts and the page are only tested. That includes what the page passes to the rules and what it draws,
"Hide", the keyboard's focus and finding the code in a link. No browser but Chromium has been tried, and no
real screen reader. Three things are also tested by scripts in Chromium:

- A hidden rack stays hidden. Scripts watch each frame of a load that's slow, cut short or the first after
  a browser's crash. What the server draws has to be the same whichever rack was insured, and so does the
  screen after "Insure" on a bad network. After a browser's crash, the page relies on the order in which
  Stet reads the browser's storage, which Stet doesn't promise and a script checks.
- No name changes the order of the text around it. A scene tries every screen, and a script reads where
  Chromium puts the letters. It lays out a title's text in the page, and not in a real tab.
- A hidden tab's title says when a match's next game has started. slow/title_while_hidden.mjs times that
  in a tab whose timers Chromium has slowed. `stet test --scripts` doesn't run that one.

## Where things are

- share/ has the game's rules as pure functions. The server scores by them, and the page previews
  and suggests.
- src/ is the server. Start with state.stet, for what's saved, rules.stet, for how that may change, and
  access.stet, for who may see and do what. validity.stet says what's true of all the saved rows, and
  secrecy.stet has the proofs about secrets. Each game of a match is a row of its own, and
  match_history.stet finds the rest from any one. You can skip older_rematches.stet, which is only for
  data from an older release.
- site/src/ is the page. game_screen.stet draws one of four stages around board.stet.
- Most tests are beside the code that they test. src/screens/ has those that open the page, and test/ has
  scripts that drive the built server in Chromium.
- Accounts are as Stet's starter has them. Anyone can join, with a code that's mailed to them. Staff
  can invite and disable members, and admins give roles and can demote or disable each other.

The page uses Stet's look, icons, avatars, dialogs and toasts, and data_table for the final scores and
the match table. It leaves widgets/list_keys, which moves along one axis where the board has two, and
extra/zoomable, since the whole board fits on a phone.

## Putting it online

Stet's pages are experimental, and `stet doc KNOWN.pages` lists their known bugs.

The site is meant for friends, but anyone who can reach it can join, unless you set `anyone_may_join` to false in share/joining.stet. Finished games have no limit, and are all kept in memory. Each takes about 1.5 KB with two players and 3 KB with six, so 100,000 need 150 to 300 MB. Each game of a match counts as one. Once a match has been saved, a release from before matches won't start on the data.

For a hosting service, run `stet release --verify --target x86_64-linux-gnu` and then `stet deploy docker`, which adds a Dockerfile and out/backup. Ship everything in out/, and give it these settings. `stet doc DEPLOY BACKUPS` has the rest. We haven't tried `--verify`, the Dockerfile or a backup.

- HOST=0.0.0.0 serves other machines, and PORT is 8080 by default. HOSTS lists the names that people call it by, separated by commas, such as notes.example.com or a router's nas.lan or nas.fritz.box. The server refuses any other, apart from an address or a local name such as localhost.
- STET_BEHIND_PROXY=https says that a proxy in front of it handles TLS. With no proxy, as on a local network, set it to `none`. Passwords and cookies then travel unencrypted.
- DATA is the folder that it saves in, which has to be on a disk that lasts. After the first start, set DATA_THERE=1, so that it won't start empty if that disk is missing. Back it up with `out/backup --from FOLDER --to NEW_FOLDER`, and never with cp.
- ADMIN_EMAIL and ADMIN_PASSWORD add an admin. Use an address that's yours, since its mail can reset the password. If no admin can sign in, a new address adds another.
- SMTP is the mail relay's HOST:PORT, and SMTP_LOGIN is user:password@HOST if it needs a login. MAIL_FROM is the sender's address, and SITE_URL is where a mail's links lead.
