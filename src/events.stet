// What happens during a run. The trace prints these, and the report adds them up.
import ./town { CarId, PlaceId, Town, WireId }

pub type Event =
  | admitted(car: CarId, wire: WireId, exit: WireId)
  | called(car: CarId, stop: PlaceId)
  | went_flat(car: CarId, wire: WireId)

pub fn Event.describe(self, town: Town) -> Text {
  match self {
    :admitted(car, wire, exit) => {
      place = town.places[town.wires[wire].to]
      "{town.cars[car].name} goes through {place.name} onto {town.wires[exit].name}"
    }
    :called(car, stop) => "{town.cars[car].name} calls at {town.places[stop].name}"
    :went_flat(car, wire) => "{town.cars[car].name} goes flat on {town.wires[wire].name}"
  }
}
