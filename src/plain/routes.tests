// The signposts as they're found, before the real routes pack them.
import ../gauge { Outlook }
import ../routes as real_routes { Signpost }
import ../town { PlaceId, Town, WireId }

pub data Routes {
  signposts: List<SideTable<PlaceId, Signpost?>>,  // by goal
  outlooks: SideTable<PlaceId, Outlook>,
  is_siding: SideTable<WireId, Bool>,
}

pub fn Routes.new(town: Town) -> Routes {
  real = real_routes.Routes.new(town)
  Routes {
    signposts: List.filled_by(
      town.places.size,
      goal => real_routes.signposts_to(town, PlaceId(goal)),
    ),
    outlooks: real.outlooks,
    is_siding: real.is_siding,
  }
}

pub fn Routes.signpost(self, from: PlaceId, goal: PlaceId) -> Signpost? {
  @signposts[Int(goal)][from]
}
