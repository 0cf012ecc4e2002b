// Random towns for tests, of five kinds: crowded, roomy, packed, with depots, and of any size.
// Those with odd seeds rule out some turns, if they can, and half of each kind start some of their
// cars part-charged.
import random
import ./plain/routes { Routes }
import ./town { Car, Town, WireId }
import ./town_file

fn pick(edit rng: random.Rng, choices: [Int]) -> Int { choices[rng.below(choices.size)] }

// Every town has a ring through all its places, so that there's a way from each to every other.
fn next_on_ring(place: Int, place_count: Int) -> Int { (place + 1) % place_count }

// The places that a street joins. The first streets make the ring, and the rest go anywhere.
fn street_ends(edit rng: random.Rng, street: Int, place_count: Int) -> (Int, Int) {
  if street < place_count { return (street, next_on_ring(street, place_count)) }
  (rng.below(place_count), rng.below(place_count))
}

type Kind = charger | stop | junction

fn any_kind(edit rng: random.Rng) -> Kind {
  match rng.below(4) {
    0 => :charger
    1 => :stop
    else => :junction
  }
}

// The lines for places of any kind and their wires, and the numbers in their names.
data Sketch {
  text: Text = "",
  kinds: List<Kind> = [],
  stops: List<Int> = [],
  wires: List<Int> = [],
}

// The amount is a junction's size in millimetres, or another place's time in seconds.
fn Sketch.add_place(edit self, kind: Kind, amount: Int) {
  place = @kinds.size
  @kinds.push(kind)
  if kind is :stop { @stops.push(place) }
  @text.add(match kind {
    :charger => "charger p{place} time {amount}s\n"
    :stop => "stop p{place} wait {amount}s\n"
    :junction => "junction p{place} size {amount}mm\n"
  })
}

// A charger's one wire in is the ring's, so any other that would end there is left out.
fn Sketch.add_wires(
  edit self,
  edit rng: random.Rng,
  count: Int,
  millimetres: fn(edit random.Rng) -> Int,
) {
  for wire in 0..count {
    (from, to) = street_ends(edit rng, wire, @kinds.size)
    if wire >= @kinds.size and @kinds[to] is :charger { continue }
    @wires.push(wire)
    @text.add("wire w{wire} from p{from} to p{to} length {millimetres(edit rng)}mm\n")
  }
}

// A small, crowded town, with loops, parallel wires, and wires that only just hold a car.
pub fn generate(seed: u32) -> Town { build(describe(seed), seed) }

// The file of such a town, with every turn allowed and every battery full.
pub fn describe(seed: u32) -> Text {
  var rng = random.new(seed), text = ""
  place_count = 1 + rng.below(5)
  wire_count = place_count + rng.below(6)
  longest = pick(edit rng, [10, 55, 140])

  text.add("town t standby {pick(edit rng, [0, 5, 100])}mm/s reserve {pick(edit rng, [0, 10])}%")
  text.add(" top-up {pick(edit rng, [0, 70, 99])}% jam {pick(edit rng, [1, 4, 20])}s\n")

  var sketch = Sketch {}
  for _ in 0..place_count {
    kind = any_kind(edit rng)
    sketch.add_place(kind, match kind {
      :charger => pick(edit rng, [1, 7, 30])
      :stop => pick(edit rng, [1, 5])
      :junction => pick(edit rng, [20, 80])
    })
  }

  sketch.add_wires(edit rng, wire_count, (edit dice) => {
    longest + pick(edit dice, [20, 21, longest + 20, 150, 400, 900])
  })

  Sketch { stops, wires, .. } = sketch
  text.add(sketch.text)
  for car in 0..1 + rng.below(9) {
    length = if car == 0 { longest } else { pick(edit rng, [1, longest / 2, longest]) }
    speed = pick(edit rng, [15, 90, 150, 151, 1000])
    battery = "range {pick(edit rng, [9, 20, 2000])}m wear {pick(edit rng, [0, 0, 0, 0, 60])}%"
    details = "on w{pick(edit rng, wires)} length {length}mm speed {speed}mm/s {battery}"
    call_count = if stops.is_empty() { 0 } else { max(rng.below(6) - 2, 0) }
    calls = List.filled_by(call_count, _ => "p{pick(edit rng, stops)}").join(",")
    line = if call_count == 0 {
      "car c{car} {details}\n"
    } else {
      "bus c{car} {details} stops {calls}\n"
    }

    // The first car always fits, and any other that doesn't is left out.
    if car == 0 or is_accepted(text + line) { text.add(line) }
  }

  text
}

// A town with longer streets and chargers on sidings, in which cars get up to speed, catch each
// other up and queue. It may have more cars than one word of an agenda holds.
pub fn generate_roomy(seed: u32) -> Town {
  var rng = random.new(seed), text = ""
  place_count = 2 + rng.below(17)
  text.add("town t standby {pick(edit rng, [0, 5, 5, 40])}mm/s top-up {pick(edit rng, [0, 70])}%")
  text.add(" jam {pick(edit rng, [3, 15, 60])}s\n")
  for place in 0..place_count {
    text.add(if place < 2 { "stop p{place} wait 20s\n" } else { "junction p{place}\n" })
  }

  // Every other street is part of the ring, so each place has two exits.
  for wire in 0..2 * place_count {
    from = wire / 2
    to = if wire % 2 == 0 { next_on_ring(from, place_count) } else { rng.below(place_count) }
    length = 700 + rng.below(pick(edit rng, [900, 900, 900, 5000]))
    text.add("wire w{wire} from p{from} to p{to} length {length}mm\n")
  }

  for bay in 0..rng.below(4) {
    text.add("charger bay{bay} time {pick(edit rng, [20, 120])}s\n")
    text.add("wire in{bay} from p{rng.below(place_count)} to bay{bay} length 80cm\n")
    text.add("wire out{bay} from bay{bay} to p{rng.below(place_count)} length 60cm\n")
  }

  fastest = pick(edit rng, [180, 180, 1000])
  for car in 0..1 + rng.below(4 * place_count) {
    kind = if car % 10 == 0 { "bus c{car} stops p0,p1" } else { "car c{car}" }
    battery =
      "range {pick(edit rng, [130, 160, 2000])}m wear {if rng.below(40) == 0 { 70 } else { 0 }}%"
    text.add("{kind} on w{car / 2} speed {rng.between(120, fastest)}mm/s {battery}\n")
  }

  build(text, seed)
}

// A town that starts at or near a standstill, with room for one car on each street. Within minutes,
// some of its cars go flat, and others leave by a siding to charge.
pub fn generate_packed(seed: u32) -> Town {
  var rng = random.new(seed), text = ""
  place_count = 2 + rng.below(4)
  text.add("town t standby 100mm/s top-up {pick(edit rng, [0, 70])}% jam 4s\n")
  text.add("charger bay time {pick(edit rng, [5, 60])}s\n")
  text.add("wire in from p{rng.below(place_count)} to bay length {pick(edit rng, [75, 300])}mm\n")
  text.add("wire out from bay to p{rng.below(place_count)} length 30cm\n")
  for place in 0..place_count { text.add("junction p{place}\n") }

  for wire in 0..place_count + rng.below(4) {
    (from, to) = street_ends(edit rng, wire, place_count)
    text.add("wire w{wire} from p{from} to p{to} length 75mm\n")
    battery = "range {rng.between(4, 24)}m wear {pick(edit rng, [0, 0, 50, 90])}%"
    if wire == 0 or rng.below(8) > 0 { text.add("car c{wire} on w{wire} {battery}\n") }
  }

  build(text, seed)
}

// A town with several chargers, alone or in a row, and buses with streets that they needn't take.
// Its batteries last minutes, and its cars may start in a charger's queue.
pub fn generate_with_depots(seed: u32) -> Town {
  var rng = random.new(seed), text = "", wires = List<(Text, Text)>()
  place_count = 2 + rng.below(3)
  text.add("town t standby {pick(edit rng, [0, 5, 40])}mm/s top-up {pick(edit rng, [0, 70, 99])}%")
  text.add(" jam {pick(edit rng, [3, 15])}s\n")
  for place in 0..place_count {
    text.add(if place < 2 { "stop p{place} wait 5s\n" } else { "junction p{place}\n" })
  }

  // Each street has a row of chargers on it, which may be empty.
  for row in 0..place_count + 2 + rng.below(3) {
    (start, end) = street_ends(edit rng, row, place_count)
    var from = "p{start}"
    for bay in 0..pick(edit rng, if row < place_count { [0, 0, 0, 1] } else { [0, 1, 1, 2] }) {
      name = "bay{row}_{bay}"
      text.add("charger {name} time {pick(edit rng, [10, 90])}s\n")
      wires.push((from, name))
      from = name
    }

    wires.push((from, "p{end}"))
  }

  for wire, (from, to) in wires {
    text.add("wire w{wire} from {from} to {to} length {pick(edit rng, [50, 90, 90, 400])}cm\n")
  }

  // The first car always fits, and any other that doesn't is left out.
  for car in 0..2 + rng.below(8) {
    stops = List.filled_by(rng.below(4), _ => "p{rng.below(2)}").join(",")
    kind = if car % 2 == 0 or stops.is_empty() { "car c{car}" } else { "bus c{car} stops {stops}" }
    range = if car == 0 { 60 } else { rng.between(8, 40) }
    line = "{kind} on w{rng.below(wires.size)} range {range}m\n"
    if car == 0 or is_accepted(text + line) { text.add(line) }
  }

  build(text, seed)
}

// An amount from `low` to `high`. Each number of digits is as likely as another, and so is each
// end.
pub fn any_size(edit rng: random.Rng, low: Int, high: Int) -> Int {
  digits = rng.below("{high}".size + 1)
  if digits == 0 { low } else { min(low + rng.below(10.pow(digits)), high) }
}

// A town whose every number can be anything that a file allows.
pub fn generate_vast(seed: u32) -> Town {
  var rng = random.new(seed), text = ""
  (most_mm, most_seconds) = (1_000_000, 100_000 * 3600)
  place_count = 1 + rng.below(4)
  longest = any_size(edit rng, 1, most_mm - 20)
  text.add("town t standby {any_size(edit rng, 0, 1000)}mm/s reserve {any_size(edit rng, 0, 90)}%")
  text.add(" top-up {pick(edit rng, [0, 70, 99])}% jam {any_size(edit rng, 1, most_seconds)}s\n")

  var sketch = Sketch {}
  for _ in 0..place_count {
    time = any_size(edit rng, 1, pick(edit rng, [999, most_seconds]))
    kind = any_kind(edit rng)
    sketch.add_place(kind, if kind is :junction { any_size(edit rng, 20, most_mm) } else { time })
  }

  wire_count = place_count + rng.below(5)
  sketch.add_wires(edit rng, wire_count, (edit dice) => {
    min(any_size(edit dice, longest * pick(edit dice, [1, 3]) + 20, most_mm), most_mm)
  })

  Sketch { stops, wires, .. } = sketch
  text.add(sketch.text)
  for car in 0..1 + rng.below(6) {
    length = if car == 0 { longest } else { any_size(edit rng, 1, longest) }
    speed = if rng.below(2) == 0 { any_size(edit rng, 1, 1000) } else { rng.between(500, 1000) }
    kind = if stops.is_empty() or rng.below(3) > 0 {
      "car c{car}"
    } else {
      "bus c{car} stops p{pick(edit rng, stops)},p{pick(edit rng, stops)}"
    }

    // The range grows until it's enough. The first car always fits, and any other that doesn't is
    // left out.
    details = "on w{pick(edit rng, wires)} length {length}mm speed {speed}mm/s"
    wear = pick(edit rng, [0, 0, 0, 0, 30, 99])
    var range = any_size(edit rng, 1, 1_000_000)
    loop {
      line = "{kind} {details} range {range}m wear {wear}%\n"
      if is_accepted(text + line) {
        text.add(line)
        break
      }

      if range == 1_000_000 { break }
      range = min(2 * range, 1_000_000)
    }
  }

  build(text, seed)
}

fn build(text: Str, seed: u32) -> Town {
  layout: Text = if seed % 2 == 0 { text } else { rule_out_turns(text, seed) }
  town_file.parse(if seed % 4 < 2 { layout } else { part_charge(layout, seed) })
}

// A quarter of the cars get the least charge that they can start with, and half get any more.
fn part_charge(text: Str, seed: u32) -> Text {
  town = town_file.parse(text)
  var rng = random.new(seed +% 1), result: Text = text
  for at, least in least_charges(town) {
    any_share = least + rng.below(101 - least)
    share = pick(edit rng, [least, any_share, any_share, 100])
    result = with_charge(result, town.cars[at], share)
  }

  result
}

// For each car, the lowest share of its range that's more than the drive to a charger.
pub fn least_charges(town: Town) -> List<Int> {
  if town.chargers().is_empty() { return List.filled(town.cars.size, 1) }

  outlooks = Routes.new(town).outlooks
  town.cars.map(car => {
    drive = town.wires[car.start_wire].length - car.start_nose + outlooks[car.start_wire].trip
    var share = 1
    while share * car.range <= 100 * drive { share += 1 }
    share
  })
}

pub fn with_charge(text: Str, car: Car, share: Int) -> Text {
  with_option(text, "{if car.is_bus() { "bus" } else { "car" }} {car.name}", "charge {share}%")
}

// Adds those of some random options for turns that leave a town accepted.
pub fn rule_out_turns(text: Str, seed: u32) -> Text {
  var result: Text = text
  for (start, option) in turn_options(town_file.parse(text), seed) {
    changed = with_option(result, start, option)
    if is_accepted(changed) { result = changed }
  }

  result
}

// Each option comes after the start of the line that it's for.
pub fn turn_options(town: Town, seed: u32) -> List<(Text, Text)> {
  var rng = random.new(~seed), options = List<(Text, Text)>()
  if rng.below(2) == 0 { options.push(("town t", "u-turns no")) }
  for wire in town.wires {
    if rng.below(3) == 0 { continue }
    var exits = copy town.places[wire.to].exits
    rng.shuffle(edit exits)
    exits.truncate(1 + rng.below(exits.size))
    options.push(("wire {wire.name}", onto_text(town, exits)))
  }

  options
}

pub fn onto_text(town: Town, exits: [WireId]) -> Text {
  "onto {exits.map(exit => town.wires[exit].name).join(",")}"
}

pub fn with_option(text: Str, start: Str, option: Str) -> Text {
  text.replace("{start} ", "{start} {option} ")
}

fn is_accepted(text: Str) -> Bool {
  _ = town_file.parse(text) catch _ { return false }
  true
}
