// How cars move in one tick. This is the hot loop, so it knows nothing of wires: each car's
// position is its odometer, and all that lies ahead of it is given as a reading of that odometer.
import ./town { CarId }
import ./units { Length, Speed, Ticks }

const acceleration: Speed = 400  // gained in each tick, which is 160mm/s in a second

// A car brakes by covering an eighth of the room that it has left in each tick. It adds a creep of
// 5mm/s, or it would never arrive.
const braking_ticks = 8
const creep: Speed = 5 * units.millimetre_per_second

// Further than any car can see.
const far: Length = 1 << 40

pub data Motor {
  top_speed: Speed,
  speed: Speed = 0,
  odometer: Length = 0,
  last_moved: Ticks = 0,
  charge: Length,  // how much further the battery can drive the car
  standby: Speed,  // the charge that it loses in a tick in which the car stands still
  coil: Length,    // the reading at which the next live stop coil holds the car
  sensor: Length,  // the reading at which the car trips its next sensor

  // The car may drive until its odometer is `lead` past that of the car whose tail light it sees.
  // One that sees none follows itself, from far away, which saves the loop a branch.
  leader: Size,
  lead: Length,
}

pub type Fleet { pub readonly motors: List<Motor> = [], now: Ticks = 0 }
  // No car is ever past the tail light that it follows, or past a live coil.
  claim every motor in @motors { is_clear(motor, @motors) }

spec fn is_clear(motor: Motor, motors: [Motor]) -> Bool {
  motor.leader < motors.size
    and motor.odometer <= motors[motor.leader].odometer + motor.lead
    and motor.odometer <= motor.coil
    and motor.speed >= 0
    and motor.top_speed >= 0
    and motor.charge >= 0
}

pub fn Fleet.new() -> Fleet { Fleet {} }

pub fn Fleet.add(
  edit self,
  top_speed: Speed,
  coil: Length,
  sensor: Length,
  charge: Length,
  standby: Speed,
) {
  require top_speed >= 0, coil >= 0, charge >= 0

  @motors.push(Motor { top_speed, charge, standby, coil, sensor, leader: @motors.size, lead: far })
}

pub fn Fleet.motor(self, car: CarId) -> read Motor { @motors[Int(car)] }

pub fn Fleet.follow(edit self, car: CarId, leader: CarId, lead: Length) {
  require @motor(car).odometer <= @motor(leader).odometer + lead

  edit motor = @motors[Int(car)]
  motor.leader = Int(leader)
  motor.lead = lead
}

pub fn Fleet.follow_nobody(edit self, car: CarId) { @follow(car, car, far) }

pub fn Fleet.set_coil(edit self, car: CarId, coil: Length) {
  require @motor(car).odometer <= coil

  @motors[Int(car)].coil = coil
}

pub fn Fleet.set_sensor(edit self, car: CarId, sensor: Length) { @motors[Int(car)].sensor = sensor }

pub fn Fleet.set_battery(edit self, car: CarId, charge: Length, standby: Speed) {
  require charge >= 0

  edit motor = @motors[Int(car)]
  motor.charge = charge
  motor.standby = standby
}

// How far a car drives in this tick, if the nearest thing that stops it is `room` ahead.
fn next_speed(motor: Motor, room: Length) -> Speed {
  require room >= 0, motor.speed >= 0, motor.top_speed >= 0, motor.charge >= 0
  claim 0 <= result <= room and result <= motor.top_speed and result <= motor.charge
  claim if room > 0 and motor.top_speed > 0 and motor.charge > 0 { result > 0 }

  braking = min(room / braking_ticks + creep, room)
  min(min(motor.speed + acceleration, motor.top_speed), min(braking, motor.charge))
}

// Moves every car by one tick, and lists those that have reached their sensors or have just gone
// flat. All the speeds are chosen before any car moves, so the order of the cars makes no
// difference.
pub fn Fleet.advance(edit self, edit tripped: List<CarId>, edit gone_flat: List<CarId>) {
  @now += 1
  for index in 0..@motors.size {
    motor = @motors[index]
    limit = min(motor.coil, @motors[motor.leader].odometer + motor.lead)
    @motors[index].speed = next_speed(motor, limit - motor.odometer)
  }

  for index in 0..@motors.size {
    edit motor = @motors[index]
    motor.odometer += motor.speed
    if motor.speed > 0 { motor.last_moved = @now }
    if motor.odometer >= motor.sensor { tripped.push(CarId(index)) }

    used = if motor.speed == 0 { motor.standby } else { motor.speed }
    if used < motor.charge {
      motor.charge -= used
    } else if motor.charge > 0 {
      motor.charge = 0
      gone_flat.push(CarId(index))
    }
  }
}
