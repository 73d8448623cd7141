# Mind the Racks

A chain-reaction board game for two to six, in the browser. The host sets out racks, everyone
secretly insures one, and for ten rounds they stack crates or turn racks. Then a forklift bumps one,
and the app traces the collapse. Friends join by a link or a code, and robots can fill seats or stand
in for someone who is away. On your turn, "Suggest a move" drafts the one that scores most, looking one
move ahead. Since the last move is an advantage, the host can choose a match, which has a game for each
player, so that everyone moves last once. SPEC.md has the brief, and NOTES.md the rules and how we read it.

    stet run --watch    # serves it at http://127.0.0.1:8081, and needs Node 22.15 or later
    stet test           # checks the code and runs its tests
    stet prove          # proves its claims; after an edit, a few may need --thorough

It needs no settings. Create an account with the code that the server prints in place of a mail.
To try it alone, host a game, pick a ready-made floor and add a robot.

## Hiding your insurance

"Hide" takes your insured rack off the screen, and its points out of the standings and suggestions.
So with it on, a suggestion can miss a move that would pay you more. This browser remembers "Hide" for
all your games, even if you sign out, until you press "Show". It has these limits:

- Your other devices are unaffected, and so is anyone else who signs in on this browser.
- A tab that's already open may not change until it's next loaded.
- You still see your offers until your choice is saved, and your pick until you press "Insure". The
  crash still reveals everything.
- If the browser can't save anything, a press only lasts until the page is next loaded.
- A browser that crashes just after a press, before that has reached its disk, forgets the press. It
  then goes by the one before, so it may show your rack.

With "Hide" off, your insurance appears a moment after the rest of the page.

## What's proved

The proofs are about the game's rules and the server. They take Stet's store and sign-in on trust, and
say nothing of a call that stops on an internal error. What the page passes to the rules, and what it
draws, is only tested.

**The game**

- **The collapse.** The bumped rack falls first. A falling rack topples every rack within as many
  squares as it has crates, in the direction that it leans. Nothing else falls, and none falls twice.
- **The racks.** A move is legal just when it adds a crate to a rack or changes the way that one
  leans. After any moves, each rack has just the crates that were stacked on it, in the colors of those
  whose turns they were, and leans as it was last turned.
- **The result** that the server sends gives each player their own crates on standing racks, plus all
  those on their own insured rack if it fell. Their place is behind just those who scored more.
- **The match table.** Each game's screen is sent the points of every finished game of its match, once
  each, and of no other game. A total is the sum of that player's points, and their place is behind
  just those with a higher total, or the same total and more wins. A total in your list of games is
  your own, from the same points.
- **A suggestion.** If there's a rack, the search finds a legal move, and gives the points that it
  would score if the forklift came next. It beats every other legal move, on points or else by the ties
  in NOTES.md, so there's no luck in it. With "Hide" on, those points leave out your payout. The
  button's own code makes no call to the server. That the rest of the page sends nothing when you ask is
  only tested.

**Every change that's saved,** by any route or job

- **Setting up.** A game is only changed by its players and robots, or by someone who is joining it.
  People only seat themselves. Only the host changes the floor or the code, chooses a match, adds robots,
  removes others, or starts or deletes the game. It starts with a rack to bump, at least two players, and
  two more racks for each. After that its players, floor, code and time limit are fixed, and so is whether
  it's a match.
- **Matches.** Only a match's players start its next game, and only once the one before has crashed. It
  has the same seats, floor and time limit, and begins with no moves or insurance. Stand-ins stay on,
  except for the player who starts it. No game is skipped or started twice, and there are never more games
  than players. The first move passes on by one seat with each game, so everyone moves first once and last
  once. The rules below hold in each game.
- **Rematches.** While a rematch is being set up, a player from the last game loses their invitation
  just when the host removes them. An invitation doesn't hold a seat, so a full rematch turns them away.
  This isn't proved of a rematch that an older release saved, where removing one person ends every
  invitation.
- **Seats.** Nobody has two. This rests on two checks that run at each call: that a new robot's id is
  unused, and that no robot has the id of the person who asks for a rematch.
- **Insurance.** Each player is offered at least two racks, never the forklift's or another player's,
  and insures one of them. So no two players insure the same rack. A player's choice, their *policy*,
  is never changed or withdrawn, and nobody else makes it, unless a robot has their seat.
- **Turns.** Nobody moves out of turn, before everyone has insured or after ten rounds, and no move is
  taken back. Only the server moves or insures for a robot or a stand-in. That takes on trust that no
  account is given the id "robots".
- **Time.** The clock restarts at the start, at the last policy and at each move, and at no other time.
  Nobody hands another's seat to a robot before their time is up. Once a stand-in has a turn whose time
  is up, its player can't take that turn back.

**What a call does**

- A game that's ready can be started, and a legal policy or move is saved as it was sent. A player who
  is out of time or steps away can be given a stand-in, and can take the seat back unless it has a
  turn whose time is up. Stepping away and coming back work between the games of a match too.
- Any of a match's players can go on from any crash but its last, and nobody else can. That starts the
  next game if there's none yet, and otherwise changes nothing.
- Joining by invitation takes the game's code, though it isn't proved that a code is hard to guess. A
  game's screen is sent to its players and nobody else, with each name at its own seat. Your lists have
  only your own games.
- Until the start, the host can get a new code, and nothing else about that game changes. That it
  differs from the old one is checked on every call.
- A new rematch has the last game's floor, time limit and robots, and is a match if that was. It invites
  just the last game's people, and only its host is seated. Asking for a rematch only leads to one that
  you have a seat in or are invited to. While there is such a game, even a full one, asking makes no new
  one. In a match, only the last game has a rematch.

**Secrets**

- None of the game's 24 calls tells you another player's offers, or their policy before the crash, by
  an answer or by a refusal. Nor does any copy a secret into a game or a name, where others could read
  it. A test fails if a call is added and isn't listed as having this proof.
- That doesn't cover what you can work out, since nobody else is offered the racks that you are. With two
  players and an odd number of racks, as on Stockroom, your offers tell you exactly what the other's are.
- A robot's moves depend on no secret but its own, and a stand-in's on none.
- The shuffle that deals the offers is given a new random number, and not anything that a player could
  know. That it shuffles fairly, and that a robot is as likely to insure one offer as another, are only
  tested.
- These say nothing of timing, the log or the routes for accounts. Whoever can read the server's data
  folder can read the policies.

## What's checked as it runs

The rules about saved changes are also checked before each one is saved. A new build won't start on
older games in which someone has two seats, the forklift has no rack, a match's games don't follow one
another, or the insurance breaks the rules about offers above. The floor's limits of 20 racks and one
to a square are checked and not proved, and so is the limit of 6 players. That a match has no more
games than players, and that a later game has enough racks to deal, are checked on every call too.

## What's only tested

- That the floor ends up as the host asked, that the right player is unseated, and that removing
  someone changes the code.
- That a rematch which an older release saved keeps its invitations when it gets a new code.
- That a good invitation gets a seat, what an invitation shows, that asking for a rematch succeeds,
  which of several a player is led to, the limit of 30 games, and that one's lists leave no game out.
- That a match is listed and counted once, whom it's waiting for, and that "Go to game N" leads to its
  latest game.
- That robots and stand-ins take their turns, how well they play, and that they play alike whichever
  seat moves first.
- That the routes for accounts give away no insurance, by playing a scene twice with different
  policies, and twice with different deals.
- Accounts, and everything on the page, including "Hide", the keyboard's focus and finding the code in
  a link. No browser but Chromium has been tried, and no real screen reader.
- That a hidden rack stays hidden. Scripts watch each frame of a load that's slow, cut short or the
  first after a browser's crash. What the server draws has to be the same whichever rack was insured,
  and so does the screen after "Insure" on a bad network. After a crash, the page relies on the order in
  which Stet reads the browser's storage, which Stet doesn't promise and a script checks.
- That no name changes the order of the text around it. A scene tries every screen, and a script reads
  where Chromium puts the letters. It lays out a title's text in the page, and not in a real tab.
- That a hidden tab's title says when a match's next game has started. slow/title_while_hidden.mjs,
  which the gate doesn't run, times that in a tab whose timers Chromium has slowed. A browser that puts
  the tab to sleep altogether, as a phone's may, can't change its title.

The tests have several people act at once, lose replies, restart the server, and call it as a stranger
and as an admin.

## Where things are

- share/ has the game's rules as pure functions. The server scores by them, and the page previews
  and suggests.
- src/ is the server. Start with state.stet, for what's saved and how it may change, and access.stet,
  for who may see and do what. validity.stet says what's true of all the saved rows, and secrecy.stet
  has the proofs about secrets. Each game of a match is a row of its own, and match_history.stet finds
  the rest from any one. src/screens/ has the tests that open the page.
- site/src/ is the page. game_screen.stet draws one of four stages around board.stet.
- Accounts are as Stet's starter has them. Anyone can join, with a code that's mailed to them. Staff
  can invite and disable members, and admins give roles and can demote or disable each other.

The page uses Stet's look, icons, avatars, dialogs and toasts, and data_table for the final scores and
the match table. It leaves widgets/list_keys, which moves along one axis where the board has two, and
extra/zoomable, since the whole board fits on a phone.

## Putting it online
Stet's pages are experimental, and `stet doc KNOWN.pages` lists their known bugs.

The site is meant for friends, but anyone who can reach it can join, unless you set `anyone_may_join` to false in share/joining.stet. Finished games have no limit, and are all kept in memory. Each takes about 1.5 KB with two players and 3 KB with six, so 100,000 need 150 to 300 MB. Each game of a match counts as one. Once a match has been saved, a release from before matches won't start on the data.

For a hosting service, run `stet release --verify --target x86_64-linux-gnu` and then `stet deploy docker`, which adds a Dockerfile and out/backup. Ship everything in out/, and give it these settings. `stet doc DEPLOY BACKUPS` has the rest.
- HOST=0.0.0.0 serves other machines, and PORT is 8080 by default. HOSTS lists the names that people call it by, separated by commas, such as notes.example.com or a router's nas.lan or nas.fritz.box. The server refuses any other, apart from an address or a local name such as localhost.
- STET_BEHIND_PROXY=https says that a proxy in front of it handles TLS. With no proxy, as on a local network, set it to `none`. Passwords and cookies then travel unencrypted.
- DATA is the folder that it saves in, which has to be on a disk that lasts. After the first start, set DATA_THERE=1, so that it won't start empty if that disk is missing. Back it up with `out/backup --from FOLDER --to NEW_FOLDER`, and never with cp.
- ADMIN_EMAIL and ADMIN_PASSWORD add an admin. Use an address that's yours, since its mail can reset the password. If no admin can sign in, a new address adds another.
- SMTP is the mail relay's HOST:PORT, and SMTP_LOGIN is user:password@HOST if it needs a login. MAIL_FROM is the sender's address, and SITE_URL is where a mail's links lead.
