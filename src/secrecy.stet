// Proofs that no call gives away anyone else's insurance. Each makes the same call on two stores
// that differ only in one player's offers and policy. Nothing calls these.
import calls { Seen }
import server/backend { Now, Tx, User }
import server/private_rows { Private }
import server/store
import ../share/floor { Floor }
import ../share/floor_plans { Plan }
import ../share/grid { Direction, Square }
import ../share/moves { Move }
import ../share/pace { Pace }
import ../share/racks { Seat }
import ./access
import ./game { GameName }
import ./game_lists
import ./games
import ./insurance
import ./matches
import ./rematch
import ./robots
import ./seats
import ./setup
import ./stand_ins
import ./state { Games, Offers, Policy, State, UserName }
import ./turns

// Other offers and another policy, for one player in one game.
pub data Swap { id: Text, player_id: Text, offers: Offers, policy: Policy }

fn changes_revealed_policy(db: State, swap: Swap) -> Bool {
  db.games.get(swap.id)?.stage() == :crashed
    and db.policies.get((swap.id, swap.player_id)) != Private(swap.player_id, swap.policy)
}

fn swap_in(edit db: State, swap: Swap) {
  claim if not changes_revealed_policy(old db, swap) {
    every id: Text {
      identical(access.revealed_of(db, id), access.revealed_of(old db, id))
    }
  }

  claim if not changes_revealed_policy(old db, swap) {
    every ids: List<Text> {
      identical(access.revealed_of_each(db, ids), access.revealed_of_each(old db, ids))
    }
  }

  db.offers.put((swap.id, swap.player_id), Private(swap.player_id, swap.offers))
  db.policies.put((swap.id, swap.player_id), Private(swap.player_id, swap.policy))
}

// A refusal could give a secret away as well as an answer could.
type Reply<T, E> = answered(T) | refused(E)

fn reply<T, E>(ask: fn() -> T fails E) -> Reply<T, E> {
  :answered(ask() catch refusal { return :refused(refusal) })
}

// ## Queries

// Another player's offers never make a difference to what the user is sent, and nor does their
// policy until its game has crashed.
fn query_hides<T: Owned, E: Owned>(
  edit db: State,
  user: User,
  swap: Swap,
  ask: fn(State) -> T fails E,
) -> ProofOnly<Bool> fails nothing {
  if swap.player_id == user.id or changes_revealed_policy(db, swap) { return proof_only(true) }

  before = reply(() => ask(db))
  swap_in(edit db, swap)
  after = reply(() => ask(db))
  proof_only(identical(before, after))
}

pub fn show(edit db: State, user: User, swap: Swap, id: Text) -> ProofOnly<Bool> {
  claim result

  query_hides(edit db, user, swap, world => games.show(user, world, id))
}

pub fn unfinished(edit db: State, user: User, swap: Swap) -> ProofOnly<Bool> {
  claim result

  query_hides(edit db, user, swap, world => game_lists.unfinished(user, world))
}

pub fn finished(edit db: State, user: User, swap: Swap, cursor: Text?) -> ProofOnly<Bool> {
  claim result

  query_hides(edit db, user, swap, world => game_lists.finished(user, world, cursor))
}

pub fn invitation(edit db: State, user: User, swap: Swap, code: Text) -> ProofOnly<Bool> {
  claim result

  query_hides(edit db, user, swap, world => seats.invitation(user, world, code))
}

pub fn overdue(edit db: State, user: User, swap: Swap, now: Now, id: Text) -> ProofOnly<Bool> {
  claim result

  query_hides(edit db, user, swap, world => stand_ins.overdue(user, world, now, id))
}

// ## Mutations

// What the caller is told, and the tables that anyone else could be shown something from.
data Effect<T> { answer: T, names: store.Table<Text, UserName>, games: Games }

fn dry_run<T, E>(db: State, tx: Tx, change: fn(edit State, edit Tx) -> T fails E) -> Effect<T> {
  var draft = copy db, draft_tx = copy tx

  // allow(lost-edit): nothing is meant to be saved.
  answer = change(edit draft, edit draft_tx)
  Effect { answer, names: copy draft.names, games: copy draft.games }
}

// Nobody's secrets, not even the caller's, make a difference to a mutation's answer or to what it
// saves in the open.
fn mutation_hides<T: Owned, E>(
  edit db: State,
  tx: Tx,
  swap: Swap,
  change: fn(edit State, edit Tx) -> T fails E,
) -> ProofOnly<Bool> fails nothing {
  before = reply(() => dry_run(db, tx, change))
  swap_in(edit db, swap)
  after = reply(() => dry_run(db, tx, change))
  proof_only(identical(before, after))
}

pub fn host(edit db: State, tx: Tx, swap: Swap, name: GameName, pace: Pace) -> ProofOnly<Bool> {
  claim result

  mutation_hides(edit db, tx, swap, (world, call) => seats.host(edit world, edit call, name, pace))
}

pub fn join(edit db: State, tx: Tx, swap: Swap, code: Text) -> ProofOnly<Bool> {
  claim result

  mutation_hides(edit db, tx, swap, (world, call) => seats.join(edit world, edit call, code))
}

pub fn leave(edit db: State, tx: Tx, swap: Swap, id: Text) -> ProofOnly<Bool> {
  claim result

  mutation_hides(edit db, tx, swap, (world, call) => seats.leave(edit world, edit call, id))
}

pub fn remove(edit db: State, tx: Tx, swap: Swap, id: Text, player_id: Text) -> ProofOnly<Bool> {
  claim result

  mutation_hides(
    edit db,
    tx,
    swap,
    (world, call) => seats.remove(edit world, edit call, id, player_id),
  )
}

pub fn change_code(edit db: State, tx: Tx, swap: Swap, id: Text) -> ProofOnly<Bool> {
  claim result

  mutation_hides(edit db, tx, swap, (world, call) => seats.change_code(edit world, edit call, id))
}

pub fn delete_game(edit db: State, tx: Tx, swap: Swap, id: Text) -> ProofOnly<Bool> {
  claim result

  mutation_hides(edit db, tx, swap, (world, call) => seats.delete_game(edit world, edit call, id))
}

pub fn add_robot(edit db: State, tx: Tx, swap: Swap, id: Text) -> ProofOnly<Bool> {
  claim result

  mutation_hides(edit db, tx, swap, (world, call) => robots.add(edit world, edit call, id))
}

pub fn set_match(edit db: State, tx: Tx, swap: Swap, id: Text, is_match: Bool) -> ProofOnly<Bool> {
  claim result

  mutation_hides(
    edit db,
    tx,
    swap,
    (world, call) => setup.set_match(edit world, edit call, id, is_match),
  )
}

pub fn place_rack(
  edit db: State,
  tx: Tx,
  swap: Swap,
  id: Text,
  square: Square,
  lean: Direction,
) -> ProofOnly<Bool> {
  claim result

  mutation_hides(
    edit db,
    tx,
    swap,
    (world, call) => setup.place_rack(edit world, edit call, id, square, lean),
  )
}

pub fn remove_rack(
  edit db: State,
  tx: Tx,
  swap: Swap,
  id: Text,
  square: Square,
) -> ProofOnly<Bool> {
  claim result

  mutation_hides(
    edit db,
    tx,
    swap,
    (world, call) => setup.remove_rack(edit world, edit call, id, square),
  )
}

pub fn aim_forklift(
  edit db: State,
  tx: Tx,
  swap: Swap,
  id: Text,
  square: Square,
) -> ProofOnly<Bool> {
  claim result

  mutation_hides(
    edit db,
    tx,
    swap,
    (world, call) => setup.aim_forklift(edit world, edit call, id, square),
  )
}

pub fn use_plan(
  edit db: State,
  tx: Tx,
  swap: Swap,
  id: Text,
  seen: Seen<Floor>,
  plan: Plan,
) -> ProofOnly<Bool> {
  claim result

  mutation_hides(
    edit db,
    tx,
    swap,
    (world, call) => setup.use_plan(edit world, edit call, id, seen, plan),
  )
}

pub fn start(edit db: State, tx: Tx, swap: Swap, id: Text) -> ProofOnly<Bool> {
  claim result

  mutation_hides(edit db, tx, swap, (world, call) => insurance.start(edit world, edit call, id))
}

pub fn insure(edit db: State, tx: Tx, swap: Swap, id: Text, square: Square) -> ProofOnly<Bool> {
  claim result

  // One's own offers do decide what one may insure.
  if swap.player_id == tx.user_id { return proof_only(true) }
  mutation_hides(
    edit db,
    tx,
    swap,
    (world, call) => insurance.insure(edit world, edit call, id, square),
  )
}

pub fn take_turn(
  edit db: State,
  tx: Tx,
  swap: Swap,
  id: Text,
  turn: Int,
  move: Move,
) -> ProofOnly<Bool> {
  claim result

  mutation_hides(
    edit db,
    tx,
    swap,
    (world, call) => turns.take_turn(edit world, edit call, id, turn, move),
  )
}

pub fn hand_over(edit db: State, tx: Tx, swap: Swap, id: Text, seat: Seat) -> ProofOnly<Bool> {
  claim result

  mutation_hides(
    edit db,
    tx,
    swap,
    (world, call) => stand_ins.hand_over(edit world, edit call, id, seat),
  )
}

pub fn take_back(edit db: State, tx: Tx, swap: Swap, id: Text) -> ProofOnly<Bool> {
  claim result

  mutation_hides(edit db, tx, swap, (world, call) => stand_ins.take_back(edit world, edit call, id))
}

pub fn next_game(edit db: State, tx: Tx, swap: Swap, id: Text) -> ProofOnly<Bool> {
  claim result

  mutation_hides(edit db, tx, swap, (world, call) => matches.next_game(edit world, edit call, id))
}

pub fn play_again(edit db: State, tx: Tx, swap: Swap, id: Text) -> ProofOnly<Bool> {
  claim result

  mutation_hides(edit db, tx, swap, (world, call) => rematch.play_again(edit world, edit call, id))
}

// ## Choices

// What a player was offered, and which they insure, leave no trace in what the others are shown.
pub fn choice(
  edit db: State,
  tx: Tx,
  swap: Swap,
  id: Text,
  first: Square,
  second: Square,
) -> ProofOnly<Bool> fails nothing {
  claim result

  one = reply(
    () => dry_run(db, tx, (world, call) => insurance.insure(edit world, edit call, id, first))
  )
  swap_in(edit db, swap)
  other = reply(
    () => dry_run(db, tx, (world, call) => insurance.insure(edit world, edit call, id, second))
  )
  if one is :refused(_) or other is :refused(_) { return proof_only(true) }
  proof_only(identical(one, other))
}

// What's seen of a robot's play depends on no secret but its own, and a stand-in's on none at all.
pub fn robot(edit db: State, tx: Tx, swap: Swap, id: Text) -> ProofOnly<Bool> {
  claim result

  game = db.games.get(id) else return proof_only(true)
  mover = game.players[game.seat_to_move()]
  is_own = swap.id == id and swap.player_id == mover.id
  if is_own and mover.control is :robot and game.stage() is :playing { return proof_only(true) }
  mutation_hides(edit db, tx, swap, (world, call) => robots.act(edit world, edit call, id))
}
