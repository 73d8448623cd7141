// Robots, which fill seats so that one or two people can have a full game.
import calls
import random
import sha256
import server/backend { Tx }
import server/jobs
import server/saved_state { Operator }
import ./access
import ./game { Game, Player, robots_job }
import ./insurance
import ./state { State, database }
import ./strategy

const names: [Str] = ["Stax", "Tipsy", "Clank", "Dolly", "Wobble"]

export mutation add(edit db: State, edit tx: Tx, id: Text) {
  var game = access.to_set_up(db, tx.user_id, id)
  if game.is_full() { fail calls.invalid("Every seat in this game is taken.") }
  name = names.first_where(name => game.players.all(player => player.name != name)) else "Robot"
  robot_id = "robot-{tx.new_id()}"
  if game.seat_of(robot_id) is not none { panic("a new id is in no game yet") }
  game.players.push(Player { id: robot_id, name, control: :robot })
  db.games.put(id, game)
}

// Takes the robots' turns until the server stops.
pub fn run(operator: Operator) {
  jobs.when_due(
    database,
    db => db.games.times(it => it.robot_due),
    (db, tx, id) => {
      tx.act_for(operator, robots_job)
      act(edit db, edit tx, id)
    },
  )
}

pub fn act(edit db: State, edit tx: Tx, id: Str) {
  require tx.user_id == robots_job

  // A robot plays by its own policy and no other, and a stand-in by none.
  claim before strategy.choose_move(game, insured, _) {
    (old db).games.row(id) == game
      and insured == access.robots_policy_of(old db, id, game.seat_to_move())
  }

  var game = db.games.get(id) else panic("a row that's due is there")
  seat = game.awaited_robot() else panic("a game is only due while it waits for a robot")
  if game.stage() is :insuring {
    // The offers are saved in their shuffled order, so the first is a random choice.
    square = access.offers_to_pick_from(db, tx, id, seat).first() else panic("everyone has offers")
    insurance.lock_in(edit db, tx.now, id, seat, square)
  } else {
    var luck = random.new(sha256.sha256(tx.new_id()).load_le64(0))
    insured = access.robots_policy(db, tx, id, seat)
    game.add_move(strategy.choose_move(game, insured, edit luck), tx.now)
    db.games.put(id, game)
  }
}
