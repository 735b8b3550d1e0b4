// What the record of a walk shows: where she was in danger, and what each driver knew.
import ./driver { Driver }
import ./geometry { Cell }
import ./scene { Reply, Scene }
import ./sight { Sight }
import ./walk { Instant, Judgment, Walk }

// A vehicle counts as moving if it has just moved, or is just about to.
fn is_in_moving_path(driver: Driver, cell: Cell) -> Bool {
  driver.has_hit(cell) or ((driver.has_moved() or driver.will_move()) and driver.path_has(cell))
}

// `steps` is right about the first `count` cabs of one second's scene.
spec fn is_listed_for(steps: [Instant], second: Size, scene: Scene, count: Size) -> Bool {
  every index, cab in scene.cabs {
    if index < count {
      steps.has(Instant { second, cab: index }) == is_in_moving_path(cab.driver, scene.trainee)
    }
  }
}

// Every second that she spent inside a moving vehicle's path, whatever came of it.
pub fn path_steps(scenes: [Frozen<Scene>]) -> List<Instant> {
  claim every second, scene in scenes {
    every index, cab in scene.cabs {
      result.has(Instant { second, cab: index })
        == (cab.driver.has_hit(scene.trainee)
          or ((cab.driver.has_moved() or cab.driver.will_move())
            and cab.driver.path_has(scene.trainee)))
    }
  }

  var steps = List<Instant>()
  for second, scene in scenes {
    for index, cab in scene.cabs {
      invariant every step in steps {
        step.second < second or (step.second == second and step.cab < index)
      }

      invariant is_listed_for(steps, second, scene, index)

      if is_in_moving_path(cab.driver, scene.trainee) { steps.push(Instant { second, cab: index }) }
    }
  }

  steps
}

// The seconds in which this cab's driver lost sight of her.
pub fn vanishings(scenes: [Frozen<Scene>], cab: Size) -> List<Size> {
  claim every second in 1..scenes.size {
    result.has(second)
      == (scenes[second - 1].cabs[cab].sight is :seen
        and scenes[second].cabs[cab].sight is not :seen)
  }

  var seconds = List<Size>()
  for second in 1..scenes.size {
    if scenes[second - 1].cabs[cab].sight is :seen and scenes[second].cabs[cab].sight is not :seen {
      seconds.push(second)
    }
  }

  seconds
}

// What a driver saw or heard only as he ran her down came too late to count.
pub fn driver_knew(taken: Walk, instant: Instant) -> Bool {
  scene = taken.scenes[instant.second]
  driver = scene.cabs[instant.cab].driver
  driver.knows(scene.trainee) and not driver.has_hit(scene.trainee)
}

// Why a driver did or didn't know where she was.
pub type Explanation = saw_her | knew_by_radio | knew_by_wave | hidden(Sight) | no_time_to_stop

pub fn explanation(taken: Walk, instant: Instant) -> Explanation {
  scene = taken.scenes[instant.second]
  cab = scene.cabs[instant.cab]
  if cab.driver.has_hit(scene.trainee) {
    // He drove by what he knew a second before.
    before = Instant { ..instant, second: instant.second - 1 }
    return if driver_knew(taken, before) { :no_time_to_stop } else { explanation(taken, before) }
  }

  if cab.sight is :seen { return :saw_her }
  if not driver_knew(taken, instant) { return :hidden(cab.sight) }
  if last_reply(taken, instant) is :lights { :knew_by_wave } else { :knew_by_radio }
}

fn last_reply(taken: Walk, instant: Instant) -> Reply? {
  for scene in reverse taken.scenes[..instant.second + 1] {
    if scene.cabs[instant.cab].reply is some(reply) { return reply }
  }

  none
}

// She's too trusting if she says yes of a driver who didn't know, and too wary if she says no of
// one who did.
pub type Accuracy = right | too_trusting | too_wary

pub fn accuracy(taken: Walk, judgment: Judgment) -> Accuracy {
  match (judgment.said_he_knows, driver_knew(taken, judgment.instant)) {
    (true, true) | (false, false) => :right
    (true, false) => :too_trusting
    (false, true) => :too_wary
  }
}

pub fn count_judgments(taken: Walk, wanted: Accuracy) -> Size {
  taken.judgments.count(judgment => accuracy(taken, judgment) == wanted)
}

// A row of the review.
pub type Finding = path_step(Instant) | judgment(Judgment)

pub fn Finding.instant(self) -> Instant {
  match self {
    :path_step(instant) => instant
    :judgment(judgment) => judgment.instant
  }
}

// The path steps and her judgments, in the order that they happened.
pub fn findings(taken: Walk) -> List<Finding> {
  claim every step in path_steps(taken.scenes) { result.has(:path_step(step)) }
  claim every judgment in taken.judgments { result.has(:judgment(judgment)) }

  // It has nothing else.
  claim result.size == path_steps(taken.scenes).size + taken.judgments.size

  steps = path_steps(taken.scenes).map(step => Finding.path_step(step))
  judged = taken.judgments.map(judgment => Finding.judgment(judgment))
  (steps + judged).sorted_by(finding => finding.instant().second)
}
