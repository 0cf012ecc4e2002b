import ./town_file

test "only a wire that lacks a turn has a switch of its own" {
  town = town_file.parse("""
    junction A
    junction B
    wire One from A to B length 1m
    wire Two from A to B length 1m onto Right,Left
    wire Three from A to B length 1m onto Right
    wire Left from B to A length 1m
    wire Right from B to A length 1m
    car red on One
    """)
  switches = Switches.new(town)
  expect switches.after.items.map(id => Int(id)) == [1, 1, 2, 0, 0]
  expect switches.all[1].entries == [WireId(0), WireId(1)]
  expect switches.all[2] == Switch { place: PlaceId(1), entries: [WireId(2)], exits: [WireId(4)] }
}
