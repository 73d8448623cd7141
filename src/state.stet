// What the server saves, and the rules that it follows. Rows are held in memory, and each change is
// synced to a log on disk before the reply is sent.
import server/members
import server/private_rows { Private }
import server/saved_state
import server/store
import ../share/grid { Square }
import ./game { Game }
import ./match_history
import ./roles { Role }
import ./rules
import ./validity

// A form shows the message that follows each `where`.
pub type UserName = Text
  where not it.is_blank() and it.char_count() <= 100, "Enter a name of up to 100 characters."

// The racks that a player may insure, and the one that they did.
pub data Offers { squares: List<Square> }
pub data Policy { square: Square }

pub data GameIndexes {
  code: store.Index<Text>,
  open: store.Index<Text>,      // by player
  finished: store.Index<Text>,  // by player
  follows: store.Index<Text>,
  rematch_code: store.Index<Text>,  // only for older_rematches.stet
  robot_due: store.Due,
}

pub GameIndexes is store.Indexes<Text, Game> {
  fn add_keys(edit self, _id: Text, game: Game) {
    claim every code: Text {
      @code.has(code) == ((old @code).has(code) or code == game.code)
    }

    claim every id: Text {
      @follows.has(id) == ((old @follows).has(id) or id == game.follows)
    }

    @code.add_unique(game.code)
    if game.follows is some(last_id) { @follows.add(last_id) }
    if game.rematch_code is some(code) { @rematch_code.add_unique(code) }  // older rematches
    @robot_due.add(game.robot_due())

    // A match is listed and counted once, by its latest game.
    if game.next is not none { return }
    is_finished = game.stage() is :crashed and game.is_last()
    for player in game.players {
      if player.control is :robot { continue }
      if is_finished { @finished.add(player.id) } else { @open.add(player.id) }
    }
  }
}

pub type Games = store.Table<Text, Game, store.InMemory, GameIndexes>

pub type State {
  // By user id. Show these to others, and not email addresses.
  pub names: store.Table<Text, UserName> = store.Table(),
  pub games: Games = store.Table(),  // by id

  // The secrets are by game and player, and are owned by that player. They're kept apart from the
  // games, so that a query can't send one by accident.
  pub offers: store.Table<(Text, Text), Private<Offers>> = store.Table(),
  pub policies: store.Table<(Text, Text), Private<Policy>> = store.Table(),
}

pub State is store.Tables

pub const database = saved_state.Database<State>.new()

// Users sign in with an email address that they've shown is theirs. Their session is in a cookie.
pub const store_options: saved_state.Options = saved_state.Options {
  members: members.Options {
    token_transport: :cookie,
    names: :confirmed_emails,
    // So that an admin who leaves can be removed by another. Any admin can then demote or disable
    // the rest.
    top_role: Role.admin.rank(),
  },
}

pub State is saved_state.Stored {
  keeps_members = true
  keeps_jobs = true
  staff_role = Role.staff.rank()  // The lowest rank for an export that takes `Staff`.

  // This runs after every change, whichever mutation, job or sign-up made it. If a rule is broken,
  // nothing is saved.
  fn rules(before: State, after: State, edit tx: saved_state.Tx) {
    // A new table won't compile until it's listed here. Give it a rule, or write `name: _`. The
    // insurance's rules cover the offers and the policies.
    State { names, games, offers: _, policies: _ } = after

    only_own_name = names.all_changes(before.names, (member_id, _, _) => member_id == tx.user_id)
    tx.guard_rule(
      "only staff can set someone else's name",
      only_own_name or tx.role >= Role.staff.rank(),
    )

    keep_game_rules(before.games, games, edit tx)
    keep_match_rules(before.games, games, edit tx)
    keep_insurance_rules(before, after, edit tx)

    if not tx.skips_proof {
      proved require if validity.is_valid(before) { validity.is_valid(after) }
    }
  }

  // This runs after every change too, and on all the rows when a new build starts.
  fn invariants(before: State, after: State, edit checks: saved_state.Checks) {
    State { names: _, games, offers: _, policies: _ } = after

    one_seat_each = games.all_changes(before.games, (_, _, now) => {
      now is not some(game) or validity.has_one_seat_each(game.players)
    })

    checks.guard_rule("nobody has two seats in a game", one_seat_each)

    has_target = games.all_changes(before.games, (_, _, now) => {
      now is not some(game) or validity.has_rack_to_bump(game)
    })

    checks.guard_rule("a game that has started has a rack to bump", has_target)

    are_linked = games.all_changes(before.games, (id, _, now) => {
      now is not some(game) or match_history.is_linked(games, id, game)
    })

    checks.guard_rule("a match's games follow one another", are_linked)

    are_apart = games.all_changes(before.games, (id, _, now) => {
      now is not some(game) or validity.has_sound_insurance(after, id, game)
    })

    checks.guard_rule("each player has offers of their own, and is insured on one", are_apart)
  }
}

// ## The rules about changes
// Each is defined in rules.stet. `keeps_rule` refuses a change that breaks it, and `proved require`
// shows that no mutation or job ever does. A helper could do both, but they would all be one claim
// then, and a proof that failed wouldn't point at its rule.

fn keep_game_rules(before: Games, after: Games, edit tx: saved_state.Tx) {
  host_sets_up = tx.keeps_rule(
    "only the host sets up, starts or deletes a game",
    after.all_changes(before, (_, was, now) => rules.host_sets_up(was, now, tx.user_id)),
  )
  proved require host_sets_up

  start_is_final = tx.keeps_rule(
    "a game that has started stays as it was set up",
    after.all_changes(before, (_, was, now) => rules.start_is_final(was, now)),
  )
  proved require start_is_final

  moves_in_turn = tx.keeps_rule(
    "moves are made in turn, and never taken back",
    after.all_changes(before, (_, was, now) => rules.moves_in_turn(was, now, tx.user_id)),
  )
  proved require moves_in_turn

  seats_stay_theirs = tx.keeps_rule(
    "nobody loses their seat before their time is up",
    after.all_changes(
      before,
      (_, was, now) => rules.seats_stay_theirs(was, now, tx.user_id, tx.now),
    ),
  )
  proved require seats_stay_theirs

  clock_is_fair = tx.keeps_rule(
    "the clock restarts just when a new wait begins",
    after.all_changes(before, (_, was, now) => rules.clock_is_fair(was, now, tx.now)),
  )
  proved require clock_is_fair

  nobody_stalls = tx.keeps_rule(
    "no change leaves a game waiting past its limit",
    after.all_changes(before, (_, was, now) => rules.nobody_stalls(was, now, tx.now)),
  )
  proved require nobody_stalls

  seating_is_fair = tx.keeps_rule(
    "people seat themselves, and only the host seats robots or unseats others",
    after.all_changes(before, (_, was, now) => rules.seating_is_fair(was, now, tx.user_id)),
  )
  proved require seating_is_fair

  invitations_last = tx.keeps_rule(
    "an invitation to a rematch lasts until its guest is removed",
    after.all_changes(before, (_, was, now) => rules.invitations_last(was, now, tx.user_id)),
  )
  proved require invitations_last

  starts_when_ready = tx.keeps_rule(
    "a game only starts when it's ready",
    after.all_changes(before, (_, was, now) => rules.starts_when_ready(was, now)),
  )
  proved require starts_when_ready

  is_by_a_player = tx.keeps_rule(
    "only its players change a game",
    after.all_changes(before, (_, was, now) => rules.is_by_a_player(was, now, tx.user_id)),
  )
  proved require is_by_a_player
}

fn keep_match_rules(before: Games, after: Games, edit tx: saved_state.Tx) {
  next_games_carry_on = tx.keeps_rule(
    "a match's next game carries on from its latest",
    rules.next_games_carry_on(before, after, tx.user_id),
  )
  proved require next_games_carry_on

  games_stay_linked =
    tx.keeps_rule("a game keeps its place in its match", rules.games_stay_linked(before, after))
  proved require games_stay_linked
}

fn keep_insurance_rules(before: State, after: State, edit tx: saved_state.Tx) {
  insured_have_policies = tx.keeps_rule(
    "nobody counts as insured without a policy",
    rules.insured_have_policies(before, after),
  )
  proved require insured_have_policies

  dealt_at_start = tx.keeps_rule(
    "offers are dealt at the start, and never change",
    rules.dealt_at_start(before, after),
  )
  proved require dealt_at_start

  insurance_is_locked = tx.keeps_rule(
    "insurance is never changed or withdrawn",
    rules.insurance_is_locked(before, after),
  )
  proved require insurance_is_locked

  insured_by_holders = tx.keeps_rule(
    "nobody chooses another's insurance",
    rules.insured_by_holders(before, after, tx.user_id),
  )
  proved require insured_by_holders

  policies_were_offered = tx.keeps_rule(
    "a player insures a rack that they were offered",
    rules.policies_were_offered(before, after),
  )
  proved require policies_were_offered

  // This is proved too, as part of a valid state.
  tx.guard_rule("no two players insure the same rack", rules.policies_are_distinct(before, after))
}
