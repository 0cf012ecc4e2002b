// Why the light that a car follows is the right one, and so why cars keep apart.
part of world

// All that the argument needs of a world. `queues` has each wire's cars, front first.
spec data Scene {
  lanes: [Lane],
  queues: [[CarId]],
  ways: [Way],
  crossings: [Crossing],
  stances: [Stance],
}

spec fn World.scene(self) -> Scene {
  Scene {
    lanes: @lanes.items,
    queues: queues(@lanes.items, @rings),
    ways: @ways.items,
    crossings: @crossings.items,
    stances: @fleet.stances(),
  }
}

spec fn queues(lanes: [Lane], rings: Rings) -> [[CarId]] {
  lanes.map(lane => rings.cars(lane.ring))
}

spec fn are_apart(lanes: [Lane], rings: Rings) -> Bool {
  every at, lane in lanes {
    rings.holds(lane.ring)
      and every other in 0..lanes.size { other == at or lanes[other].ring.is_apart_from(lane.ring) }
  }
}

spec fn Lane.matches(self, town: Town, wire: Wire) -> Bool {
  (@from, @to) == (wire.from, wire.to)
    and 0 <= @length == wire.length
    and (not @is_long or @sensors[out_sensor] <= @sensors[room_sensor])
    and Int(@from) < town.places.size
    and following_gap <= @leg - @length == town.places[@from].size
}

spec fn lanes_match(town: Town, lanes: [Lane], rings: Rings) -> Bool {
  lanes.size == town.wires.size
    and are_apart(lanes, rings)
    and every at, lane in lanes { lane.matches(town, town.wires[at]) }
}

spec fn has_left(before: [Lane], after: [Lane], wire: WireId) -> Bool {
  Int(wire) < before.size == after.size
    and after
      == before.with_item_at(Int(wire), Lane { ..before[Int(wire)], ring: after[Int(wire)].ring })
}

spec fn has_joined(before: [Lane], after: [Lane], car: CarId, way: Way) -> Bool {
  wire = Int(way.current.wire)
  wire < before.size == after.size
    and after[wire].last_car == car
    and after[wire].light_offset == light_offset(way, way.current)
    and after == before.with_item_at(wire, Lane {
      ..before[wire],
      ring: after[wire].ring,
      last_car: car,
      light_offset: after[wire].light_offset,
    })
}

// A car behind this one can get as far along the stretch's wire as this one's odometer plus this.
spec fn light_offset(way: Way, stretch: Stretch) -> Length {
  -stretch.origin - way.length - following_gap
}

// Whether every id in a scene names something, and each car is once in the queue of its wire.
spec fn is_whole(scene: Scene) -> Bool {
  Scene { lanes, queues: lines, ways, stances, .. } = scene
  lines.size == lanes.size
    and stances.size == ways.size
    and (every lane in lanes { lane.length >= 0 and lane.leg >= lane.length + following_gap })
    and (every way in ways {
      Int(way.current.wire) < lanes.size and Int(way.previous.wire) < lanes.size
    })
    and (every wire, line in lines {
      every car in line {
        Int(car) < ways.size and Int(ways[Int(car)].current.wire) == wire
      }
    })
    and (every line in lines {
      every later in 0..line.size {
        every at in 0..later { line[at] != line[later] }
      }
    })
    and every car, way in ways {
      any each in lines[Int(way.current.wire)] { Int(each) == car }
    }
}

// Whether the car at a position in a wire's queue follows the light of `ahead`, on that stretch. At
// the end of the queue, it's whether the next car to join will.
spec fn is_next_behind(scene: Scene, wire: Int, at: Int, ahead: Int, stretch: Stretch) -> Bool {
  require is_whole(scene), 0 <= wire < scene.lanes.size, 0 <= ahead < scene.ways.size
  require 0 <= at <= scene.queues[wire].size

  offset = light_offset(scene.ways[ahead], stretch)
  if at == scene.queues[wire].size {
    return Int(scene.lanes[wire].last_car) == ahead and scene.lanes[wire].light_offset == offset
  }

  car = Int(scene.queues[wire][at])
  Int(scene.stances[car].leader) == ahead
    and scene.stances[car].lead == scene.ways[car].current.origin + offset
}

spec fn is_followed(scene: Scene, wire: Int, at: Int) -> Bool {
  require is_whole(scene), 0 <= wire < scene.lanes.size, 0 <= at < scene.queues[wire].size

  car = Int(scene.queues[wire][at])
  is_next_behind(scene, wire, at + 1, car, scene.ways[car].current)
}

// Whether a car's tail is on its current wire.
spec fn is_out(scene: Scene, car: Int) -> Bool {
  require 0 <= car < scene.ways.size == scene.stances.size

  scene.stances[car].position >= scene.ways[car].current.origin + scene.ways[car].length
}

// A car that isn't out of its junction is the occupant, and is seen by the wire that it's leaving.
spec fn is_placed(scene: Scene, car: Int) -> Bool {
  require is_whole(scene), 0 <= car < scene.ways.size

  Way { length, current, previous } = scene.ways[car]
  (lane, lane_before) = (scene.lanes[Int(current.wire)], scene.lanes[Int(previous.wire)])
  length >= 0
    and scene.stances[car].coil == current.origin + lane.length
    and scene.stances[car].position >= previous.origin + length
    and (previous == current
      or (lane_before.to == lane.from
        and current.origin + lane.length == previous.origin + lane_before.length + lane.leg))
    and (is_out(scene, car)
      or (scene.crossings.get(Int(lane.from)) is some(crossing)
        and Int(crossing.occupant) == car
        and crossing.out == current.origin + length
        and is_next_behind(scene, Int(previous.wire), 0, car, previous)))
}

spec fn is_orderly(scene: Scene) -> Bool {
  opaque
  is_whole(scene)
    and (every wire, line in scene.queues {
      every at in 0..line.size { is_followed(scene, wire, at) }
    })
    and every car in 0..scene.ways.size { is_placed(scene, car) }
}

proof fn driving_is_orderly(before: Scene, after: Scene) {
  require is_orderly(before), after == Scene { ..before, stances: after.stances }
  require after.stances.size == before.stances.size
  require every car, stance in after.stances {
    stance == Stance { ..before.stances[car], position: stance.position }
      and stance.position >= before.stances[car].position
  }

  claim is_orderly(after)
}

proof fn putting_down_is_orderly(before: Scene, after: Scene) {
  spec car = before.ways.size
  spec way = after.ways[car]
  spec wire = Int(way.current.wire)
  spec lane = before.lanes[wire]

  require is_orderly(before), after.crossings == before.crossings
  require after.ways.size == car + 1, after.ways[..car] == before.ways
  require way.previous == way.current, 0 <= way.length <= -way.current.origin
  require wire < before.lanes.size == after.lanes.size

  spec id = after.lanes[wire].last_car

  require Int(id) == car, has_joined(before.lanes, after.lanes, id, way)
  require after.queues == before.queues.with_item_at(wire, before.queues[wire] + [id])
  require after.stances
    == before.stances + [
      Stance {
        position: 0,
        coil: way.current.origin + lane.length,
        leader: lane.last_car,
        lead: way.current.origin + lane.light_offset,
      },
    ]

  claim is_orderly(after)
}

// Whether the first car on a wire has been moved to an exit, with the junction clear. `between` is
// the lanes while it's on neither.
spec fn has_switched(before: Scene, between: [Lane], after: Scene, wire: Int, exit: Int) -> Bool {
  require is_whole(before), 0 <= wire < before.lanes.size, 0 <= exit < before.lanes.size
  require before.queues[wire].size > 0

  id = before.queues[wire][0]
  (car, beyond, place) = (Int(id), before.lanes[exit], Int(before.lanes[wire].to))
  coil = before.stances[car].coil + beyond.leg
  origin = coil - beyond.length
  rest = before.queues.with_item_at(wire, before.queues[wire][1..])
  if after.ways.size != before.ways.size or after.crossings.size != before.crossings.size {
    return false
  }

  way = after.ways[car]
  Int(beyond.from) == place < before.crossings.size
    and Int(before.crossings[place].occupant) < before.stances.size
    and before.stances[Int(before.crossings[place].occupant)].position
      >= before.crossings[place].out
    and is_out(before, car)
    and after.ways == before.ways.with_item_at(car, way)
    and way.length == before.ways[car].length
    and way.previous == before.ways[car].current
    and Int(way.current.wire) == exit
    and way.current.origin == origin
    and after.crossings == before.crossings.with_item_at(place, after.crossings[place])
    and after.crossings[place].occupant == id
    and after.crossings[place].out == origin + way.length
    and after.stances == before.stances.with_item_at(car, Stance {
      position: before.stances[car].position,
      coil,
      leader: beyond.last_car,
      lead: origin + beyond.light_offset,
    })
    and has_left(before.lanes, between, way.previous.wire)
    and has_joined(between, after.lanes, id, way)
    and after.queues == rest.with_item_at(exit, rest[exit] + [id])
}

proof fn switching_keeps_whole(before: Scene, between: [Lane], after: Scene, wire: Int, exit: Int) {
  require is_whole(before), 0 <= wire < before.lanes.size, 0 <= exit < before.lanes.size
  require before.queues[wire].size > 0, has_switched(before, between, after, wire, exit)
  claim is_whole(after)
}

proof fn switching_is_orderly(before: Scene, between: [Lane], after: Scene, wire: Int, exit: Int) {
  require is_orderly(before), 0 <= wire < before.lanes.size, 0 <= exit < before.lanes.size
  require before.queues[wire].size > 0, has_switched(before, between, after, wire, exit)
  claim is_orderly(after)

  switching_keeps_whole(before, between, after, wire, exit)
  prove every other, line in after.queues {
    every at in 0..line.size { is_followed(after, other, at) }
  }

  prove is_followed(before, wire, 0)
  prove every car in 0..after.ways.size { is_placed(after, car) } by {
    prove is_placed(before, car)
  }
}

// Whether no car is past its coil, or the light that it follows.
spec fn keep_behind(stances: [Stance]) -> Bool {
  every stance in stances {
    stance.position <= stance.coil
      and Int(stance.leader) < stances.size
      and stance.position <= stances[Int(stance.leader)].position + stance.lead
  }
}

proof fn all_keep_behind(world: World) {
  claim keep_behind(world.fleet.stances())

  prove every car: CarId {
    if world.fleet.has(car) {
      driver = world.fleet.drivers[car]
      world.fleet.position(car) <= driver.coil
        and world.fleet.has(driver.leader)
        and world.fleet.position(car) <= world.fleet.position(driver.leader) + driver.lead
    }
  } by {
    motion.no_car_is_past_its_light(world.fleet, car)
  }
}

spec fn nose(scene: Scene, car: Int) -> Length {
  require 0 <= car < scene.ways.size == scene.stances.size

  scene.stances[car].position - scene.ways[car].current.origin
}

proof fn keep_in_line(scene: Scene, wire: Int, front: Int, back: Int) {
  spec line = scene.queues[wire]

  require is_orderly(scene), keep_behind(scene.stances)
  require 0 <= wire < scene.lanes.size, 0 <= front < back < line.size
  decreases back

  claim nose(scene, Int(line[back]))
    <= nose(scene, Int(line[front])) - scene.ways[Int(line[front])].length - following_gap

  if back - 1 > front { keep_in_line(scene, wire, front, back - 1) }
}

// `one` is clear of `other` on its own wire, and they aren't both in one junction.
proof fn keep_apart(scene: Scene, one: Int, other: Int) {
  spec (own, others) = (scene.ways[one], scene.ways[other])

  require is_orderly(scene), keep_behind(scene.stances)
  require 0 <= one < scene.ways.size, 0 <= other < scene.ways.size, one != other

  claim is_whole(scene) and is_placed(scene, one)
  claim if own.current.wire == others.current.wire {
    nose(scene, one) + following_gap <= nose(scene, other) - others.length
      or nose(scene, other) + following_gap <= nose(scene, one) - own.length
  }

  claim if own.current.wire == others.previous.wire and not is_out(scene, other) {
    nose(scene, one) <= scene.stances[other].position + light_offset(others, others.previous)
  }

  wire = Int(own.current.wire)
  line = scene.queues[wire]
  if line.find_where(each => Int(each) == one) is some(at) {
    if at > 0 { keep_in_line(scene, wire, 0, at) }
    if line.find_where(each => Int(each) == other) is some(other_at) {
      keep_in_line(scene, wire, min(at, other_at), max(at, other_at))
    }
  }
}
