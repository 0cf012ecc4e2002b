import ./town_file
import ./towns

test "signposts point along the shortest way, counting the junctions" {
  town = town_file.parse("""
    stop Library
    junction A
    junction Wide size 1m
    wire Long from Library to A length 2m
    wire Short from Library to A length 1m
    wire In from A to Wide length 10cm
    wire Out from Wide to Library length 10cm
    wire Round from A to Library length 1m
    car red on Long
    """)
  routes = Routes.new(town)
  library = PlaceId(0)
  expect routes.signpost(PlaceId(1), library) == Signpost { exit: WireId(4), distance: 1_080_000 }
  expect routes.signpost(library, library) == Signpost { exit: WireId(1), distance: 0 }
}

test "following the signposts reaches a stop, in the distance that they say" (seed: u32) {
  town = towns.generate(seed)
  routes = Routes.new(town)
  for goal: PlaceId, place in town.places {
    if place.kind is :junction { continue }
    for start: PlaceId, _ in town.places {
      var at = start, driven = 0
      while at != goal {
        wire = town.wires[(try routes.signpost(at, goal)).exit]
        expect wire.from == at
        driven += town.places[at].size + wire.length
        at = wire.to
      }

      expect routes.signpost(start, goal)?.distance == driven
    }
  }
}
