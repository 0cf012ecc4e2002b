// What happens during a run. The trace prints these, and the report adds them up.
import ./causes { Cause }
import ./jams { Jam }
import ./town { CarId, PlaceId, Town, WireId }
import ./units { Length, clock_text, metres_text }

pub type Event =
  | admitted(car: CarId, wire: WireId, exit: WireId)
  | admitted_flat(car: CarId, wire: WireId, exit: WireId)  // To the controller, it's `admitted`.
  | called(car: CarId, stop: PlaceId)
  | sent(car: CarId, charger: PlaceId, trip: Length, estimated_range: Length)
  | started_charging(car: CarId, charger: PlaceId)
  | finished_charging(car: CarId, charger: PlaceId)
  | went_flat(car: CarId, wire: WireId)
  | jam_found(cause: Cause, wire: WireId)
  | jam_cleared(Jam)

pub fn Event.describe(self, town: Town) -> Text {
  match self {
    :admitted(car, wire, exit) => {
      place = town.places[town.wires[wire].to]
      "{town.cars[car].name} goes through {place.name} onto {town.wires[exit].name}"
    }
    :admitted_flat(car, wire, _) =>
      "{town.cars[car].name} is let into {town.places[town.wires[wire].to].name}, but is flat"
    :called(car, stop) => "{town.cars[car].name} calls at {town.places[stop].name}"
    :sent(car, charger, trip, range) => {
      distances = "{metres_text(trip)} away, with {metres_text(range)} of range"
      "{town.cars[car].name} is sent to {town.places[charger].name}, {distances}"
    }
    :started_charging(car, charger) =>
      "{town.cars[car].name} starts charging at {town.places[charger].name}"
    :finished_charging(car, charger) =>
      "{town.cars[car].name} finishes charging at {town.places[charger].name}"
    :went_flat(car, wire) => "{town.cars[car].name} goes flat on {town.wires[wire].name}"
    :jam_found(cause, wire) => "a jam on {town.wires[wire].name}: {cause.describe(town)}"
    :jam_cleared(jam) => {
      held = "{jam.most_cars.with_noun("car")} since {clock_text(jam.start)}"
      "the jam on {town.wires[jam.wire].name} clears, having held {held}"
    }
  }
}
