// The checks that a site file gets, and that a record's copy of its site is spared.
//
// A record has to open even if an earlier version accepted a site that this one wouldn't. So any
// new reason to refuse a site belongs here.
import ./geometry { Direction }
import ./route { Gap }
import ./site { Flaw, Site }

// From wherever she takes the last step of a walk, she can first call every driver clear.
pub spec fn has_room_to_call_clear(site: Site) -> Bool {
  site.errands.last() is some(last) and every direction: Direction {
    every vehicle in site.vehicles {
      every leg in vehicle.route.legs { not leg.swept.has(last.spot.toward(direction)) }
    }
  }
}

pub fn check(site: Site) fails Flaw {
  claim if succeeds { has_room_to_call_clear(site) }

  for index, vehicle in site.vehicles {
    for gap in vehicle.route.gaps() { check_gap(site, index, gap) }
  }

  check_last_errand(site)
}

// A vehicle can't go between two cells that touch at their corners, if it may drive on neither.
fn check_gap(site: Site, vehicle: Size, gap: Gap) fails Flaw {
  if gap.sides.any(side => site.ground.at(side).is_drivable and not site.tracks.has(side)) {
    return
  }

  for side in gap.sides {
    if site.tracks.get(side) is some(other) { fail Flaw.routes_meet(vehicle, other, side) }
  }

  // Neither side is tracks, so each is rock, a building or a walkway.
  fail Flaw.blocked(vehicle, gap.order, gap.sides[0])
}

// The walk ends as she reaches the last errand, so she has to call clear before that step.
fn check_last_errand(site: Site) fails Flaw {
  spot = site.errands[site.errands.size - 1].spot
  for direction in Direction.all {
    if site.tracks.has(spot.toward(direction)) { fail Flaw.no_room_to_call_clear }
  }
}
