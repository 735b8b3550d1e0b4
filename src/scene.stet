// Where everyone is in one second of a walk, and how one second leads to the next.
import ./driver { Driver, News }
import ./geometry { Cell, Direction }
import ./ground { Ground }
import ./sight { Sight, look }
import ./site { Site, Vehicle }

// What the trainee does in one second. She stands still to radio a vehicle, by its number, or to
// wave.
pub type Action = step(Direction) | wait | radio(Int) | wave

// A wave is for a vehicle that's no farther than this.
pub const wave_meters = 20

// How a driver answers her: on the radio if she called, and by flashing his lights if she waved.
pub type Reply = radio | lights

// A driver, whether he could see her, and any reply that he gave in this second.
pub data Cab { driver: Driver, sight: Sight, reply: Reply? = none }

pub data Scene { trainee: Cell, cabs: List<Cab> }

// It has a cab for each of these vehicles, in the same order.
pub spec fn Scene.has_vehicles(self, vehicles: [Frozen<Vehicle>]) -> Bool {
  @cabs.size == vehicles.size
    and every index, cab in @cabs { identical(cab.driver.vehicle, vehicles[index]) }
}

// How far she is from this cab, as the screen gives it.
spec fn Scene.meters_to(self, cab: Cab) -> Int { @trainee.meters_to(cab.driver.cab()) }

// Whether this driver is the one that she would wave at: the nearest, or of those the lowest
// number.
fn Scene.is_wave_for(self, driver: Driver) -> Bool {
  meters = @trainee.meters_to(driver.cab())
  meters <= wave_meters and @cabs.all(other => {
    (meters, driver.vehicle.number)
      <= (@trainee.meters_to(other.driver.cab()), other.driver.vehicle.number)
  })
}

fn cab_after(
  ground: Ground,
  traffic: [Driver],
  driver: Driver,
  trainee: Cell,
  action: Action,
  is_waved_at: Bool = false,
) -> Cab {
  view = look(ground, traffic, driver, trainee)

  // Noise doesn't matter to a wave, but he has to see it.
  reply: Reply? = if action == :radio(driver.vehicle.number) and driver.can_hear() {
    :radio
  } else if is_waved_at and view is :seen {
    :lights
  } else {
    none
  }

  news: News = match reply {
    :radio if driver.is_holding => :called(:clear, trainee)
    :radio | :lights => :called(:hold, trainee)
    none => if view is :seen { :seen(trainee) } else { :nothing }
  }

  Cab { driver: driver.told(news, ground), sight: view, reply }
}

// How much farther along its route a vehicle starts in each new walk. That has no factor in common
// with the route's length, so the starts don't repeat until every leg has been one.
fn head_start(vehicle: Vehicle) -> Int {
  var seconds = 11 + 6 * vehicle.number
  while seconds.gcd(vehicle.route.legs.size) > 1 { seconds += 1 }
  seconds
}

// Each `attempt` starts the vehicles at other points of their routes, so that timing can't be
// learned.
fn starting_traffic(site: Site, attempt: Size) -> List<Driver> {
  site.vehicles.map(vehicle => Driver.new(vehicle, attempt * head_start(vehicle)))
}

pub fn Scene.opening(site: Site, attempt: Size) -> Scene {
  claim result.trainee == site.start and result.has_vehicles(site.vehicles)
  claim every index, cab in result.cabs {
    cab.sight == look(
      site.ground,
      starting_traffic(site, attempt),
      starting_traffic(site, attempt)[index],
      site.start,
    )
  }

  // Nobody is told where she starts.
  claim every cab in result.cabs {
    not cab.driver.is_holding
      and cab.driver.belief?.cell == if cab.sight is :seen { site.start } else { none }
  }

  traffic = starting_traffic(site, attempt)
  cabs = traffic.map(driver => cab_after(site.ground, traffic, driver, site.start, :wait))
  Scene { trainee: site.start, cabs }
}

// She and the vehicles move at once, and then the drivers look and listen. So a driver needs a
// second to react.
pub fn Scene.next(self, ground: Ground, action: Action) -> Scene {
  // Moving. She takes her step, and each driver drives by what he believed as the second began.
  claim result.trainee
    == if action is :step(direction) { @trainee.toward(direction) } else { @trainee }
  claim result.cabs.size == @cabs.size
  claim every index, cab in result.cabs {
    identical(cab.driver.vehicle, @cabs[index].driver.vehicle)
      and cab.driver.progress == @cabs[index].driver.driven().progress
      and cab.driver.is_stopped == @cabs[index].driver.driven().is_stopped
  }

  // So he doesn't run over the place where he believed she was, nor hit her if she stays where he
  // knows that she is.
  claim every index, cab in result.cabs {
    if @cabs[index].driver.belief is some(belief) { not cab.driver.has_hit(belief.cell) }
  }

  claim every index, cab in result.cabs {
    if @cabs[index].driver.knows(result.trainee) { not cab.driver.has_hit(result.trainee) }
  }

  // Seeing. Each driver looks for her where she now is, past all the vehicles where they now are.
  // `look` has the claims about his blind areas.
  claim every index, cab in result.cabs {
    cab.sight == look(
      ground,
      @cabs.map(each => each.driver.driven()),
      @cabs[index].driver.driven(),
      result.trainee,
    )
  }

  // Replying. He answers just the calls to his own vehicle that he can hear.
  claim every cab in result.cabs {
    (cab.reply is :radio)
      == (action == :radio(cab.driver.vehicle.number)
        and (cab.driver.is_stopped or cab.driver.leg().work is not :loading | :tipping))
  }

  // He flashes his lights just if he sees her wave, and as the second began he was within 20 m, and
  // nobody was nearer, or as near with a lower number.
  claim every index, cab in result.cabs {
    (cab.reply is :lights)
      == (action is :wave
        and cab.sight is :seen
        and @meters_to(@cabs[index]) <= 20
        and not any other in @cabs {
          @meters_to(other) < @meters_to(@cabs[index])
            or (@meters_to(other) == @meters_to(@cabs[index])
              and other.driver.vehicle.number < cab.driver.vehicle.number)
        })
  }

  // Knowing. If he sees her or replies, he knows where she is.
  claim every cab in result.cabs {
    if cab.sight is :seen or cab.reply is not none { cab.driver.knows(result.trainee) }
  }

  // If he does neither, he ends up the same wherever she is and whatever she did.
  claim every index, cab in result.cabs {
    if cab.sight is not :seen and cab.reply is none {
      identical(cab.driver, @cabs[index].driver.driven().told(:nothing, ground))
    }
  }

  // Holding. A flash starts a hold or keeps it, a reply by radio starts one or ends it, and nothing
  // else does either.
  claim every index, cab in result.cabs {
    cab.driver.is_holding == match cab.reply {
      :lights => true
      :radio => not @cabs[index].driver.is_holding
      none => @cabs[index].driver.is_holding
    }
  }

  // While it lasts, he doesn't move.
  claim every index, cab in result.cabs {
    if @cabs[index].driver.is_holding {
      cab.driver.pose() == @cabs[index].driver.pose() and not cab.driver.has_moved()
    }
  }

  // A flash leaves him just as answering her call to hold would. To every other driver, a wave is
  // no different from a wait.
  claim every index, cab in result.cabs {
    if cab.reply is :lights or (cab.reply is :radio and not @cabs[index].driver.is_holding) {
      identical(cab.driver, @cabs[index].driver.driven().told(:called(:hold, @trainee), ground))
    } else if action is :wave | :wait {
      identical(
        cab.driver,
        @cabs[index].driver.driven()
          .told(if cab.sight is :seen { :seen(@trainee) } else { :nothing }, ground),
      )
    }
  }

  trainee = if action is :step(direction) { @trainee.toward(direction) } else { @trainee }
  traffic = @cabs.map(cab => cab.driver.driven())
  Scene {
    trainee,
    cabs: List.filled_by(traffic.size, index => {
      // She picks him by where the vehicles are as the second begins.
      is_waved_at = action is :wave and @is_wave_for(@cabs[index].driver)
      cab_after(ground, traffic, traffic[index], trainee, action, is_waved_at)
    }),
  }
}

pub fn Scene.traffic(self) -> List<Driver> { @cabs.map(cab => cab.driver) }

// Whether calling this number would end a driver's hold while she's on his tracks.
pub fn Scene.is_clear_call_from_tracks(self, number: Int) -> Bool {
  @cabs.any(cab => {
    vehicle = cab.driver.vehicle
    vehicle.number == number and cab.driver.is_holding and vehicle.route.passes_over(@trainee)
  })
}

// The driver who ran her down in this second, if one did.
pub fn Scene.struck_by(self) -> Driver? {
  @cabs.first_where(cab => cab.driver.has_hit(@trainee))?.driver
}
