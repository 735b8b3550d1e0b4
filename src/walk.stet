// One walk around the site: the errands, and the record of every second, which is what's replayed.
import ./geometry { Cell, Direction }
import ./scene { Action, Scene }
import ./site { Errand, Site }

pub type Outcome = finished | struck | abandoned

pub table Refusal | message: Str {
  over            | "The walk is over."
  solid           | "You can't walk there."
  vehicle         | "There's a vehicle in the way."
  nobody          | "No vehicle has that number."
}

pub type Walk {
  pub readonly site: Frozen<Site>,
  // The scene at each second, from 0.
  pub readonly scenes: List<Frozen<Scene>>,
  pub readonly errands_done: Size = 0,
  // This is none until the walk ends.
  pub readonly outcome: Outcome? = none,
} where scenes.size > 0

pub fn Walk.new(site: Frozen<Site>, attempt: Size) -> Walk {
  Walk { site, scenes: [Frozen.of(Scene.opening(site, attempt))] }
}

pub fn Walk.second(self) -> Size { @scenes.size - 1 }

pub fn Walk.now(self) -> Frozen<Scene> { @scenes[@scenes.size - 1] }

pub fn Walk.errand(self) -> Errand? { @site.errands.get(@errands_done) }

pub fn Walk.refusal(self, action: Action) -> Refusal? {
  if @outcome is not none { return :over }
  now = @now()
  match action {
    :step(direction) => {
      target = now.trainee.toward(direction)
      if not @site.ground.at(target).is_walkable { return :solid }
      if now.cabs.any(cab => cab.driver.covers(target)) { :vehicle } else { none }
    }
    :radio(number) => if @site.vehicles.any(vehicle => vehicle.number == number) {
      none
    } else {
      :nobody
    }
    :wait => none
  }
}

// Spends a second. An action that's refused takes no time.
pub fn Walk.act(edit self, action: Action) {
  // The record only ever grows, by the scene that really followed.
  claim if succeeds {
    identical(@scenes, old @scenes + [Frozen.of((old self).now().next((old @site).ground, action))])
  }

  claim if fails { identical(self, old self) }

  if @refusal(action) is some(reason) { fail reason }
  next = @now().next(@site.ground, action)
  if next.struck_by() is not none {
    @outcome = :struck
  } else if @errand()?.spot == next.trainee {
    @errands_done += 1
    if @errand() is none { @outcome = :finished }
  }

  @scenes.push(Frozen.of(next))
}

pub fn Walk.abandon(edit self) {
  if @outcome is none { @outcome = :abandoned }
}
