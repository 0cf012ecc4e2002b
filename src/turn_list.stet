// The list of turns to bury, with how often each was taken.
import unicode
import ./events { Event }
import ./town { Town, WireId }

pub type TurnList { town: read Town, taken: Map<(WireId, WireId), Int> = Map() }

pub fn TurnList.new(town: Town) -> TurnList { TurnList { town } }

// A flat car that's let in has an event of its own, and doesn't count.
pub fn TurnList.note(edit self, event: Event) {
  if event is :admitted(_, wire, exit) { @taken.increment((wire, exit)) }
}

pub fn TurnList.text(self) -> Text {
  var rows: List<List<Text>> = [["At", "From", "Onto", "Taken"]]
  for place in @town.places {
    for wire in place.entries {
      for exit in @town.exits_after(wire) {
        taken = @taken.get((wire, exit)) else 0
        rows.push([place.name, @town.wires[wire].name, @town.wires[exit].name, taken.with_commas()])
      }
    }
  }

  heading = (rows.size - 1).with_noun("turn")
  "{heading}:\n{unicode.format_table(rows, [:left, :left, :left, :right])}"
}
