# Mind the Racks

A chain-reaction board game for two to six, in the browser. The host sets out racks, everyone
secretly insures one, and for ten rounds they stack crates or turn racks. Then a forklift bumps one,
and the app traces the collapse. Friends join by a link or a code, and robots can fill seats or stand
in for someone who is away. SPEC.md has the brief, and NOTES.md the rules and how we read it.

    stet run --watch    # serves it at http://127.0.0.1:8081, and needs Node 22.15 or later
    stet test           # checks the code and runs its tests
    stet prove          # proves its claims

It needs no settings. Create an account with the code that the server prints in place of a mail.
To try it alone, host a game, pick a ready-made floor and add a robot.

## What's proved

- **The collapse.** The bumped rack falls first. Every rack within a falling rack's reach falls,
  nothing else does, and none falls twice.
- **The racks.** After any moves, each rack has just the crates that were stacked on it, in the colors
  of those whose turns they were, and leans as it was last turned.
- **A score** is one's crates on standing racks, plus all those on the insured rack if it fell.
  Passing each player's own policy to that sum, and showing the result, are only tested.
- **Insurance.** A policy is never changed or withdrawn, and is for a rack that its player was
  offered. Nobody else chooses it, unless a robot has their seat.
- **Turns.** Nobody moves out of turn, before everyone has insured or after ten rounds, and no move is
  taken back. Nobody hands another's seat to a robot before their time is up. That a fair move is
  saved is only tested.
- **Setting up.** Only the host changes the floor, or starts or deletes the game. After the start, its
  players and its floor are fixed. That only the host adds robots and removes players is only tested.
- **A game's screen** is sent the same data whatever the other players were offered or have insured,
  until the crash. That the other routes and the stand-ins give nothing away is only tested, by
  playing a game twice with different policies.

That no two players insure the same rack is checked each time a policy is saved. The deal is proved
never to offer a rack twice if the deck doesn't have it twice, and making the deck is only tested.

## What's only tested

Who can see a game, invitations, rematches, how well robots play, accounts, and everything on the
page. The tests have several people act at once, lose replies, restart the server and call it as a
stranger. Whoever can read the server's data folder can read the policies.

## Where things are

- share/ has the game's rules as pure functions. The server scores by them, and the page previews.
- src/ is the server. Start with state.stet, for what's saved and how it may change, and access.stet,
  for who may see and do what. src/screens/ has the tests that open the page.
- site/src/ is the page. game_screen.stet draws one of four stages around board.stet.
- Accounts are as Stet's starter has them. Anyone can join, with a code that's mailed to them. Staff
  can invite and disable members, and admins give roles and can demote or disable each other.

The page uses Stet's look, icons, avatars, dialogs and toasts, and data_table for the final scores.
It leaves widgets/list_keys, which moves along one axis where the board has two, and extra/zoomable,
since the whole board fits on a phone.

## Putting it online
Stet's pages are experimental, and `stet doc KNOWN.pages` lists their known bugs.

For a hosting service, run `stet release --verify --target x86_64-linux-gnu` and then `stet deploy docker`, which adds a Dockerfile and out/backup. Ship everything in out/, and give it these settings. `stet doc DEPLOY BACKUPS` has the rest.
- HOST=0.0.0.0 serves other machines, and PORT is 8080 by default. HOSTS lists the names that people call it by, separated by commas, such as notes.example.com or a router's nas.lan or nas.fritz.box. The server refuses any other, apart from an address or a local name such as localhost.
- STET_BEHIND_PROXY=https says that a proxy in front of it handles TLS. With no proxy, as on a local network, set it to `none`. Passwords and cookies then travel unencrypted.
- DATA is the folder that it saves in, which has to be on a disk that lasts. After the first start, set DATA_THERE=1, so that it won't start empty if that disk is missing. Back it up with `out/backup --from FOLDER --to NEW_FOLDER`, and never with cp.
- ADMIN_EMAIL and ADMIN_PASSWORD add an admin. Use an address that's yours, since its mail can reset the password. If no admin can sign in, a new address adds another.
- SMTP is the mail relay's HOST:PORT, and SMTP_LOGIN is user:password@HOST if it needs a login. MAIL_FROM is the sender's address, and SITE_URL is where a mail's links lead.
