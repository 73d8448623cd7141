// A proof that a game's screen gives away nothing about anyone else's insurance. Nothing calls it.
import server/backend { User }
import server/private_rows { Private }
import ./games
import ./state { Offers, Policy, State }

// A refusal could give a secret away as well as an answer could.
type Reply<T, E> = answered(T) | refused(E)

fn reply<T, E>(ask: fn() -> T fails E) -> Reply<T, E> {
  :answered(ask() catch refusal { return :refused(refusal) })
}

// Until a game crashes, swapping another player's offers and policy for any others makes no
// difference to what the user is sent, whichever game they ask for.
pub fn hides_insurance(
  edit db: State,
  user: User,
  asked_id: Text,
  id: Text,
  player_id: Text,
  other_offers: Offers,
  other_policy: Policy,
) -> ProofOnly<Bool> fails nothing {
  claim result

  if player_id == user.id or db.games.get(id)?.stage() == :crashed { return proof_only(true) }
  before = reply(() => games.show(user, db, asked_id))
  db.offers.put((id, player_id), Private(player_id, other_offers))
  db.policies.put((id, player_id), Private(player_id, other_policy))
  after = reply(() => games.show(user, db, asked_id))
  proof_only(identical(before, after))
}
