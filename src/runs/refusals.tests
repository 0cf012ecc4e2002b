// Towns that the command refuses. src/town_file.tests has the rest of the messages.
import server/scenarios
import ../main { check_refusal }
import ./layouts { elm, oak, pond }

test "a wire that no turn leads to is refused" with scenarios {
  check_refusal(
    elm.replace("to Mid length 2m", "to Mid length 2m onto MW")
      + "wire Spur from Mid to West length 1m",
    "town: the turns leave no way from wire WM to wire Spur",
  )
}

test "a turn onto a wire that starts elsewhere is refused" with scenarios {
  check_refusal(
    elm.replace("to Mid length 1m", "to Mid length 1m onto ME,EM"),
    "town:5: wire WM: EM doesn't leave Mid",
  )
}

test "a car without the range for the longest trip by allowed turns is refused" with scenarios {
  check_refusal(
    oak + "car mini on Down range 7m",
    "town: mini needs the range for a trip of 7.2 m, besides its reserve",
  )
}

test "a charge of more than 100% is refused" with scenarios {
  check_refusal(
    pond + "car red on Up charge 101%",
    "town:8: car red: 'charge' needs a share from 1% to 100%, not '101%'",
  )
}

test "a charge of 0% is refused" with scenarios {
  check_refusal(
    "junction Gate\nwire Loop from Gate to Gate length 3m\ncar red on Loop charge 0%",
    "town:3: car red: 'charge' needs a share from 1% to 100%, not '0%'",
  )
}

test "a charge that can't get its car to a charger is refused" with scenarios {
  check_refusal(
    pond + "car red on Down range 50m charge 5%",
    "town:8: red needs 'charge' to be at least 6% to reach a charger, 2.6 m away",
  )
}

test "a charge with a space before its sign is refused as a bad share" with scenarios {
  check_refusal(
    "junction Gate\nwire Loop from Gate to Gate length 3m\ncar red on Loop charge 40 %",
    "town:3: car red: 'charge' needs a share from 1% to 100%, not '40'",
  )
}
