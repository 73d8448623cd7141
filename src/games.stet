// Hosting a game, and the list of one's games.
import server/backend { Tx, User }
import ./access
import ./account
import ./game { Game, GameName, Player }
import ./state { State }

pub data ListedGame { key id: Text, name: Text, players: List<Text> }

export query list(user: User, db: State) -> List<ListedGame> {
  access.open_games(db, user).map(((id, game)) => {
    ListedGame { id, name: game.name, players: game.players.map(player => player.name) }
  })
}

export mutation create(user: User, edit db: State, edit tx: Tx, name: GameName) -> Text {
  id = tx.new_id()
  host = Player { id: tx.user_id, name: account.name_of(db, user.id) }
  db.games.insert(id, Game { name, players: [host] })
  id
}
