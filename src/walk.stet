// One walk around the site: the errands, and the record of every second, which is what's replayed.
import ./geometry { Cell, Direction }
import ./scene { Action, Cab, Scene }
import ./site { Errand, Site }

pub type Outcome = finished | struck | abandoned

pub table Refusal | message: Str {
  over            | "The walk is over."
  solid           | "You can't walk there."
  vehicle         | "There's a vehicle in the way."
  nobody          | "No vehicle has that number."
  on_his_tracks   | "Get off his tracks before you call clear."
}

// She's also asked about any driver who is this close.
const nearby_meters = 20

// One second of a walk, from one cab. `cab` is a position in a scene's cabs.
pub data Instant { second: Size, cab: Size }

// Her answer to whether that cab's driver knew where she was.
pub data Judgment { instant: Instant, said_he_knows: Bool }

// Something that she did, and that changed her walk.
pub type Event = act(Action) | answer(cab: Size, said_he_knows: Bool) | end

// An event couldn't have happened at that point of the walk.
pub data ImpossibleEvent {}

pub type Walk {
  pub readonly site: Frozen<Site>,
  // How many walks came before this one, which decides its traffic.
  pub readonly attempt: Size,
  // All that she has done. The fields below follow from these, the site and the attempt.
  pub readonly events: List<Event> = [],
  // The scene at each second, from 0.
  pub readonly scenes: List<Frozen<Scene>>,
  pub readonly judgments: List<Judgment> = [],
  pub readonly errands_done: Size = 0,
  // This is none until the walk ends.
  pub readonly outcome: Outcome? = none,
} where scenes.size > 0
  claim every scene in @scenes { scene.has_vehicles(@site.vehicles) }

  // Nothing ever hits her on a walkway.
  claim every scene in @scenes {
    if @site.ground.at(scene.trainee) is :walkway {
      every cab in scene.cabs { not cab.driver.has_hit(scene.trainee) }
    }
  }

  claim if @outcome is :struck {
    @site.ground.at(@scenes[@scenes.size - 1].trainee) is :open | :crossing
  }

  // A judgment is never lost or changed.
  claim every method except [judge] { @judgments == old @judgments }

  // Nothing about a walk changes unless an event is added, and no event is ever lost.
  claim every method {
    identical(self, old self)
      or (@events.size == old @events.size + 1 and @events[..old @events.size] == old @events)
  }

pub fn Walk.new(site: Frozen<Site>, attempt: Size) -> Walk {
  Walk { site, attempt, scenes: [Frozen.of(Scene.opening(site, attempt))] }
}

// Takes a walk again from its events. If it was cut off, it stands as if she had ended it there.
pub fn Walk.retake(site: Frozen<Site>, attempt: Size, events: [Event]) -> Walk {
  claim if succeeds {
    result.attempt == attempt
      and identical(result.site, site)
      and result.outcome is not none
      and (result.events == events or result.events == events + [Event.end])
  }

  var taken = Walk.new(site, attempt)
  for index, event in events {
    invariant taken.events == events[..index]

    if taken.outcome is not none { fail ImpossibleEvent {} }
    match event {
      :act(action) => {
        if taken.refusal_in_every_version(action) is not none { fail ImpossibleEvent {} }
        taken.spend(action)
      }
      :answer(cab, said_he_knows) => {
        if cab >= site.vehicles.size { fail ImpossibleEvent {} }
        taken.judge(cab, said_he_knows)
      }
      :end => taken.abandon()
    }
  }

  taken.abandon()
  taken
}

pub fn Walk.second(self) -> Size { @scenes.size - 1 }

pub fn Walk.now(self) -> Frozen<Scene> { @scenes[@scenes.size - 1] }

pub fn Walk.errand(self) -> Errand? { @site.errands.get(@errands_done) }

// Why she can't do this in a new walk.
pub fn Walk.refusal(self, action: Action) -> Refusal? {
  if @refusal_in_every_version(action) is some(reason) { return reason }
  if action is :radio(number) and @now().is_clear_call_from_tracks(number) { return :on_his_tracks }
  none
}

// What no version has ever allowed, which is all that a record's walks are held to. What she was
// once allowed to do stands, so a new reason to refuse an action belongs in `refusal`.
fn Walk.refusal_in_every_version(self, action: Action) -> Refusal? {
  if @outcome is not none { return :over }
  now = @now()
  match action {
    :step(direction) => {
      target = now.trainee.toward(direction)
      if not @site.ground.at(target).is_walkable { return :solid }
      if now.cabs.any(cab => cab.driver.covers(target)) { :vehicle } else { none }
    }
    :radio(number) => if @site.vehicles.any(vehicle => vehicle.number == number) {
      none
    } else {
      :nobody
    }
    :wait | :wave => none
  }
}

// Spends a second. An action that's refused takes no time.
pub fn Walk.act(edit self, action: Action) {
  // The record only ever grows, by the scene that really followed.
  claim if succeeds {
    identical(@scenes, old @scenes + [Frozen.of((old self).now().next((old @site).ground, action))])
  }

  claim if succeeds { @events == old @events + [Event.act(action)] }
  claim if fails { identical(self, old self) }

  // It ends in an accident just when a vehicle has run over her.
  claim if succeeds {
    (@outcome is :struck) == any cab in @now().cabs { cab.driver.has_hit(@now().trainee) }
  }

  if @refusal(action) is some(reason) { fail reason }
  @spend(action)
}

fn Walk.spend(edit self, action: Action) {
  proved require @refusal_in_every_version(action) is none

  next = @now().next(@site.ground, action)
  if next.struck_by() is not none {
    @outcome = :struck
  } else if @errand()?.spot == next.trainee {
    @errands_done += 1
    if @errand() is none { @outcome = :finished }
  }

  @scenes.push(Frozen.of(next))
  @events.push(:act(action))
}

spec fn enters_tracks(cab: Cab, from: Cell, direction: Direction) -> Bool {
  legs = cab.driver.vehicle.route.legs
  (any leg in legs { leg.swept.has(from.toward(direction)) })
    and every leg in legs { not leg.swept.has(from) }
}

// In whole meters, as the screen gives it.
spec fn is_within_20_m(from: Cell, to: Cell) -> Bool {
  (east, south) = (2 * (to.x - from.x), 2 * (to.y - from.y))
  east * east + south * south < 21 * 21
}

spec fn Walk.is_judged_now(self, cab: Int) -> Bool {
  any judgment in @judgments {
    judgment.instant.second == @scenes.size - 1 and judgment.instant.cab == cab
  }
}

// The cab that she has to judge before she takes this action, if there is one. Before she steps
// onto a vehicle's tracks, she judges its driver and any others nearby. An answer is good for one
// second.
pub fn Walk.question_before(self, action: Action) -> Size? {
  spec here = @now().trainee
  spec cabs = @now().cabs

  // She steps onto tracks unasked only once she has judged their driver, and all who are near.
  claim if result is none
      and @refusal(action) is none
      and action is :step(direction)
      and cabs.any(cab => enters_tracks(cab, here, direction)) {
    (any index, cab in cabs {
      enters_tracks(cab, here, direction) and @is_judged_now(index)
    })
      and every index, cab in cabs {
        if is_within_20_m(here, cab.driver.cab()) { @is_judged_now(index) }
      }
  }

  // She's asked nowhere else, about nobody else, and not twice in a second.
  claim if result is some(asked) {
    asked < cabs.size
      and not @is_judged_now(asked)
      and action is :step(direction)
      and cabs.any(cab => enters_tracks(cab, here, direction))
      and (enters_tracks(cabs[asked], here, direction)
        or is_within_20_m(here, cabs[asked].driver.cab()))
  }

  :step(direction) = action else return none
  if @refusal(action) is not none { return none }
  now = @now()
  owner = try now.cabs.find_where(cab => {
    route = cab.driver.vehicle.route
    route.passes_over(now.trainee.toward(direction)) and not route.passes_over(now.trainee)
  })

  if not @has_just_judged(owner) { return owner }
  for index, cab in now.cabs {
    if now.trainee.meters_to(cab.driver.cab()) <= nearby_meters and not @has_just_judged(index) {
      return index
    }
  }

  none
}

fn Walk.has_just_judged(self, cab: Size) -> Bool {
  @judgments.any(judgment => judgment.instant == Instant { second: @second(), cab })
}

// Judging takes no time.
pub fn Walk.judge(edit self, cab: Size, said_he_knows: Bool) {
  require cab < @now().cabs.size

  claim @judgments
    == old @judgments
      + [Judgment { instant: Instant { second: @scenes.size - 1, cab }, said_he_knows }]
  claim @events == old @events + [Event.answer(cab, said_he_knows)]

  @judgments.push(Judgment { instant: Instant { second: @second(), cab }, said_he_knows })
  @events.push(:answer(cab, said_he_knows))
}

pub fn Walk.abandon(edit self) {
  claim if old @outcome is none { @events == old @events + [Event.end] }

  if @outcome is not none { return }
  @outcome = :abandoned
  @events.push(:end)
}
