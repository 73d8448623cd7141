// What the server saves, and the rules that it follows. Rows are held in memory, and each change is
// synced to a log on disk before the reply is sent.
import server/members
import server/private_rows
import server/private_rows { Private }
import server/saved_state
import server/store
import ../share/grid { Square }
import ./game { Game }
import ./match_history
import ./roles { Role }
import ./rules
import ./validity

// A form shows the message that follows each `where`.
pub type UserName = Text
  where not it.is_blank() and it.char_count() <= 100, "Enter a name of up to 100 characters."

// The racks that a player may insure, and the one that they did.
pub data Offers { squares: List<Square> }
pub data Policy { square: Square }

pub data GameIndexes {
  code: store.Index<Text>,
  open: store.Index<Text>,      // by player
  finished: store.Index<Text>,  // by player
  follows: store.Index<Text>,
  rematch_code: store.Index<Text>,
  robot_due: store.Due,
}

pub GameIndexes is store.Indexes<Text, Game> {
  fn add_keys(edit self, _id: Text, game: Game) {
    claim every code: Text {
      @code.has(code) == ((old @code).has(code) or code == game.code)
    }

    claim every id: Text {
      @follows.has(id) == ((old @follows).has(id) or id == game.follows)
    }

    @code.add_unique(game.code)
    if game.follows is some(last_id) { @follows.add(last_id) }
    if game.rematch_code is some(code) { @rematch_code.add_unique(code) }
    @robot_due.add(game.robot_due())

    // A match is listed and counted once, by its latest game.
    if game.next is not none { return }
    is_finished = game.stage() is :crashed and game.is_last()
    for player in game.players {
      if player.control is :robot { continue }
      if is_finished { @finished.add(player.id) } else { @open.add(player.id) }
    }
  }
}

pub type Games = store.Table<Text, Game, store.InMemory, GameIndexes>

pub type State {
  // By user id. Show these to others, and not email addresses.
  pub names: store.Table<Text, UserName> = store.Table(),
  pub games: Games = store.Table(),  // by id

  // The secrets are by game and player, and are owned by that player. They're kept apart from the
  // games, so that a query can't send one by accident.
  pub offers: store.Table<(Text, Text), Private<Offers>> = store.Table(),
  pub policies: store.Table<(Text, Text), Private<Policy>> = store.Table(),
}

pub State is store.Tables

pub const database = saved_state.Database<State>.new()

// Users sign in with an email address that they've shown is theirs. Their session is in a cookie.
pub const store_options: saved_state.Options = saved_state.Options {
  members: members.Options {
    token_transport: :cookie,
    names: :confirmed_emails,
    // So that an admin who leaves can be removed by another. Any admin can then demote or disable
    // the rest.
    top_role: Role.admin.rank(),
  },
}

pub State is saved_state.Stored {
  keeps_members = true
  keeps_jobs = true
  staff_role = Role.staff.rank()  // The lowest rank for an export that takes `Staff`.

  // This runs after every change, whichever mutation, job or sign-up made it. If a rule is broken,
  // nothing is saved. Each `proved require` shows that no mutation or job ever breaks that one.
  fn rules(before: State, after: State, edit tx: saved_state.Tx) {
    // A new table won't compile until it's listed here. Give it a rule, or write `name: _`.
    State { names, games, offers, policies } = after

    only_own_name = names.all_changes(before.names, (member_id, _, _) => member_id == tx.user_id)
    tx.guard_rule(
      "only staff can set someone else's name",
      only_own_name or tx.role >= Role.staff.rank(),
    )

    // ## Games

    by_host =
      games.all_changes(before.games, (_, was, now) => rules.host_sets_up(was, now, tx.user_id))
    kept_by_host = tx.keeps_rule("only the host sets up, starts or deletes a game", by_host)
    proved require kept_by_host

    start_is_final =
      games.all_changes(before.games, (_, was, now) => rules.start_is_final(was, now))
    kept_start_is_final =
      tx.keeps_rule("a game that has started stays as it was set up", start_is_final)
    proved require kept_start_is_final

    in_turn =
      games.all_changes(before.games, (_, was, now) => rules.moves_in_turn(was, now, tx.user_id))
    kept_in_turn = tx.keeps_rule("moves are made in turn, and never taken back", in_turn)
    proved require kept_in_turn

    keep_seats = games.all_changes(
      before.games,
      (_, was, now) => rules.seats_stay_theirs(was, now, tx.user_id, tx.now),
    )
    kept_keep_seats = tx.keeps_rule("nobody loses their seat before their time is up", keep_seats)
    proved require kept_keep_seats

    fair_clock =
      games.all_changes(before.games, (_, was, now) => rules.clock_is_fair(was, now, tx.now))
    kept_fair_clock = tx.keeps_rule("the clock restarts just when a new wait begins", fair_clock)
    proved require kept_fair_clock

    moves_on =
      games.all_changes(before.games, (_, was, now) => rules.nobody_stalls(was, now, tx.now))
    kept_moves_on = tx.keeps_rule("no change leaves a game waiting past its limit", moves_on)
    proved require kept_moves_on

    fair_seating =
      games.all_changes(before.games, (_, was, now) => rules.seating_is_fair(was, now, tx.user_id))
    kept_fair_seating = tx.keeps_rule(
      "people seat themselves, and only the host seats robots or unseats others",
      fair_seating,
    )
    proved require kept_fair_seating

    still_invited =
      games.all_changes(before.games, (_, was, now) => rules.invitations_last(was, now, tx.user_id))
    kept_still_invited =
      tx.keeps_rule("an invitation to a rematch lasts until its guest is removed", still_invited)
    proved require kept_still_invited

    was_ready = games.all_changes(before.games, (_, was, now) => rules.starts_when_ready(was, now))
    kept_was_ready = tx.keeps_rule("a game only starts when it's ready", was_ready)
    proved require kept_was_ready

    by_player =
      games.all_changes(before.games, (_, was, now) => rules.is_by_a_player(was, now, tx.user_id))
    kept_by_player = tx.keeps_rule("only its players change a game", by_player)
    proved require kept_by_player

    // ## Matches

    in_order = games.all_changes(before.games, (id, was, now) => {
      if was is not none or now is not some(game) { return true }
      last_id = game.earlier.last() else return true
      before.games.get(last_id) is some(last)
        and rules.carries_on(last_id, last, game, tx.user_id)
        and games.get(last_id)?.next == id
    })

    kept_in_order = tx.keeps_rule("a match's next game carries on from its latest", in_order)
    proved require kept_in_order

    stays_linked = games.all_changes(before.games, (id, was, now) => {
      game = now else return true
      if was is some(saved) and game.earlier != saved.earlier { return false }
      game.next == was?.next
        or (was is not none
          and game.next is some(next_id)
          and not before.games.has(next_id)
          and games.get(next_id)?.earlier.last() == id)
    })

    kept_stays_linked = tx.keeps_rule("a game keeps its place in its match", stays_linked)
    proved require kept_stays_linked

    // ## Insurance

    has_policies = games.all_changes(before.games, (id, was, now) => {
      game = now else return true
      rules.newly_insured(was, game).all(player => policies.has((id, player.id)))
    })

    kept_has_policies = tx.keeps_rule("nobody counts as insured without a policy", has_policies)
    proved require kept_has_policies

    dealt_at_start = offers.all_changes(before.offers, ((id, _), _, _) => {
      before.games.get(id)?.is_started != true and games.get(id)?.is_started == true
    })

    kept_dealt_at_start =
      tx.keeps_rule("offers are dealt at the start, and never change", dealt_at_start)
    proved require kept_dealt_at_start

    is_locked = policies.all_old_rows(before.policies, _ => false)
      and games.all_changes(before.games, (_, was, now) => rules.stays_insured(was, now))
    kept_is_locked = tx.keeps_rule("insurance is never changed or withdrawn", is_locked)
    proved require kept_is_locked

    by_holder = policies.all_changes(before.policies, ((id, player_id), _, policy) => {
      game = before.games.get(id) else return false
      policy?.owner == player_id
        and game.players.any(player => player.id == player_id and player.is_played_by(tx.user_id))
    })

    kept_by_holder = tx.keeps_rule("nobody chooses another's insurance", by_holder)
    proved require kept_by_holder

    was_offered = policies.all_changes(before.policies, (key, _, policy) => {
      reader = private_rows.read_as(key.1)
      policy?.read(reader) is some(held)
        and offers.get(key)?.read(reader)?.squares.has(held.square) == true
    })

    kept_was_offered = tx.keeps_rule("a player insures a rack that they were offered", was_offered)
    proved require kept_was_offered

    // This is proved too, as part of a valid state.
    all_differ = policies.all_changes(before.policies, ((id, _), _, _) => {
      held = policies.all().under(id).values()
      Set.of(held.map(policy => policy.read(private_rows.read_as(policy.owner))?.square)).size
        == held.size
    })

    tx.guard_rule("no two players insure the same rack", all_differ)

    // ## All the rows

    if not tx.skips_proof {
      proved require if validity.is_valid(before) { validity.is_valid(after) }
    }
  }

  // This runs after every change too, and on all the rows when a new build starts.
  fn invariants(before: State, after: State, edit checks: saved_state.Checks) {
    State { names: _, games, offers: _, policies: _ } = after

    one_seat_each = games.all_changes(before.games, (_, _, now) => {
      now is not some(game) or validity.has_one_seat_each(game.players)
    })

    checks.guard_rule("nobody has two seats in a game", one_seat_each)

    has_target = games.all_changes(before.games, (_, _, now) => {
      now is not some(game) or validity.has_rack_to_bump(game)
    })

    checks.guard_rule("a game that has started has a rack to bump", has_target)

    are_linked = games.all_changes(before.games, (id, _, now) => {
      now is not some(game) or match_history.is_linked(games, id, game)
    })

    checks.guard_rule("a match's games follow one another", are_linked)

    are_apart = games.all_changes(before.games, (id, _, now) => {
      now is not some(game) or validity.has_sound_insurance(after, id, game)
    })

    checks.guard_rule("each player has offers of their own, and is insured on one", are_apart)
  }
}
