import calls { ExportCall }
import server/scenarios
import ../share/grid { at }
import ./main { play }
import ./party { gather }

with scenarios

test "the host places, turns and removes racks, and a friend sees the result" {
  play(() => {
    party = gather(["ann", "bo"])
    ann = party.players[0]
    for name in ["C3", "A1", "B2"] { ann.send(Server.setup.place_rack(party.id, at(name), :east)) }
    ann.send(Server.setup.aim_forklift(party.id, at("C3")))
    ann.send(Server.setup.place_rack(party.id, at("C3"), :north))
    ann.send(Server.setup.remove_rack(party.id, at("B2")))

    shown = party.shown(1).floor
    expect shown.spots.map(spot => "{spot.square.name()} {spot.lean.name}")
      == ["A1 east", "C3 north"]
    expect shown.target == at("C3")
  })
}

test "a 21st rack, and a forklift with nothing to bump, are refused with a reason" {
  play(() => {
    party = gather(["ann"])
    ann = party.players[0]
    for square in grid.squares()[..20] {
      ann.send(Server.setup.place_rack(party.id, square, :east))
    }

    expect ann.send(Server.setup.place_rack(party.id, at("F6"), :east)) fails e
      and e.message == "The floor only holds 20 racks. Remove one first."
    expect ann.send(Server.setup.aim_forklift(party.id, at("F6"))) fails e
      and e.message == "There's no rack on F6 for the forklift to bump."
  })
}

test "a plan doesn't wipe out racks that the host's screen hadn't shown yet" {
  play(() => {
    party = gather(["ann"])
    ann = party.players[0]
    ann.send(Server.setup.place_rack(party.id, at("A1"), :east))
    expect ann.send(Server.setup.use_plan(party.id, Seen.of(Floor {}), :aisles)) fails e
      and e.code == "changed_elsewhere"
  })
}

// One of each call that changes this floor.
pub fn floor_changes(id: Str, shown: Floor) -> List<ExportCall<()>> {
  [
    Server.setup.place_rack(id, at("F6"), :east),
    Server.setup.remove_rack(id, shown.spots[0].square),
    Server.setup.aim_forklift(id, shown.spots[0].square),
    Server.setup.use_plan(id, Seen.of(shown), :aisles),
  ]
}

test "only the host changes the floor" {
  play(() => {
    party = gather(["ann", "bo"])
    party.players[0].send(Server.setup.use_plan(party.id, Seen.of(Floor {}), :stockroom))
    for change in floor_changes(party.id, party.shown(1).floor) {
      expect party.players[1].send(change) fails e and e.message == "Only the host can do that."
    }
  })
}

test "only the host chooses between one game and a match, and only before the start" {
  play(() => {
    party = gather(["ann", "bo"])
    (ann, choosing) = (party.players[0], Server.setup.set_match(party.id, true))
    expect party.players[1].send(choosing) fails e and e.kind is :forbidden
    expect not party.shown(1).is_match
    ann.send(choosing)
    party.start()
    expect ann.send(Server.setup.set_match(party.id, false)) fails e
      and e.message == "That game has already started."
    expect party.shown(1).is_match
  })
}
