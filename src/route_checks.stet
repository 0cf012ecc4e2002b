// The checks of the routes, which stop a run before it starts. src/proofs/routes.stet says the same
// again in spec functions, for the claims.
part of routes

fn check_forks(switches: Switches, tables: Tables) {
  claim every wire in 0..switches.after.items.size { has_own_fork(switches, tables, wire) }

  for wire, switch in switches.after.items {
    (fork, exits) = (tables.roaming_forks.items[wire], switches.all[switch].exits)
    if not (exits.has(fork.exits[0]) and exits.has(fork.exits[1])) {
      panic("a fork's exits are its switch's")
    }
  }
}

fn check_trips(switches: Switches, tables: Tables, chargers: [PlaceId], outlooks: [Outlook]) {
  proved require outlooks.size == switches.all.size
  claim are_trips_right(switches, tables, chargers, outlooks)

  for from, outlook in outlooks { check_row(switches, tables, chargers, from, outlook.trip) }

  for from, switch in switches.all {
    for exit in switch.exits {
      if switches.town.leg(exit) + outlooks[Int(switches.after[exit])].trip > outlooks[from].worst {
        panic("an outlook allows for every exit")
      }
    }
  }
}

fn check_row(switches: Switches, tables: Tables, chargers: [PlaceId], from: Size, nearest: Length) {
  claim is_row_right(switches, tables, chargers, from, nearest)

  var has_nearest = false
  for column, charger in chargers {
    trip = tables.trip(from, column) else continue
    if trip <= nearest { has_nearest = true }
    is_right = if switches.all[from].place == charger {
      trip == 0
    } else {
      not switches.town.is_charger(switches.all[from].place)
        and tables.exit_toward(switches, charger, from) is some(exit)
        and tables.trip(Int(switches.after[exit]), column) == trip - switches.town.leg(exit)
    }

    if not is_right {
      panic("the way to a charger passes no other, and is as long as its trip")
    }
  }

  if not has_nearest { panic("a charger is as near as the outlook says") }
}
