// What the record of a walk shows.
import ./driver { Driver }
import ./geometry { Cell }
import ./scene { Scene }
import ./walk { Walk }

// One second of a walk, from one cab.
pub data Instant { second: Size, cab: Size }

// A vehicle counts as moving if it has just moved, or is just about to.
fn is_in_moving_path(driver: Driver, cell: Cell) -> Bool {
  driver.has_hit(cell) or ((driver.has_moved() or driver.will_move()) and driver.path_has(cell))
}

// `steps` is right about the first `count` cabs of one second's scene.
spec fn is_listed_for(steps: [Instant], second: Size, scene: Scene, count: Size) -> Bool {
  every index, cab in scene.cabs {
    if index < count {
      steps.has(Instant { second, cab: index }) == is_in_moving_path(cab.driver, scene.trainee)
    }
  }
}

// Every second that she spent inside a moving vehicle's path, whatever came of it.
pub fn path_steps(scenes: [Frozen<Scene>]) -> List<Instant> {
  claim every second, scene in scenes {
    every index, cab in scene.cabs {
      result.has(Instant { second, cab: index })
        == (cab.driver.has_hit(scene.trainee)
          or ((cab.driver.has_moved() or cab.driver.will_move())
            and cab.driver.path_has(scene.trainee)))
    }
  }

  var steps = List<Instant>()
  for second, scene in scenes {
    for index, cab in scene.cabs {
      invariant every step in steps {
        step.second < second or (step.second == second and step.cab < index)
      }

      invariant is_listed_for(steps, second, scene, index)

      if is_in_moving_path(cab.driver, scene.trainee) { steps.push(Instant { second, cab: index }) }
    }
  }

  steps
}

// The seconds in which this cab's driver lost sight of her.
pub fn vanishings(scenes: [Frozen<Scene>], cab: Size) -> List<Size> {
  claim every second in 1..scenes.size {
    result.has(second)
      == (scenes[second - 1].cabs[cab].sight is :seen
        and scenes[second].cabs[cab].sight is not :seen)
  }

  var seconds = List<Size>()
  for second in 1..scenes.size {
    if scenes[second - 1].cabs[cab].sight is :seen and scenes[second].cabs[cab].sight is not :seen {
      seconds.push(second)
    }
  }

  seconds
}

// What a driver saw or heard only as he ran her down came too late to count.
pub fn driver_knew(taken: Walk, instant: Instant) -> Bool {
  scene = taken.scenes[instant.second]
  driver = scene.cabs[instant.cab].driver
  driver.knows(scene.trainee) and not driver.has_hit(scene.trainee)
}

pub type Topic = path_step | judgment(said_he_knows: Bool)

pub data Finding { instant: Instant, topic: Topic }

// The path steps and her judgments, in the order that they happened.
pub fn findings(taken: Walk) -> List<Finding> {
  claim every step in path_steps(taken.scenes) {
    result.has(Finding { instant: step, topic: :path_step })
  }

  claim every judgment in taken.judgments {
    result.has(Finding {
      instant: Instant { second: judgment.second, cab: judgment.cab },
      topic: :judgment(judgment.said_he_knows),
    })
  }

  // It has nothing else.
  claim result.size == path_steps(taken.scenes).size + taken.judgments.size

  steps = path_steps(taken.scenes).map(instant => Finding { instant, topic: :path_step })
  judged = taken.judgments.map(judgment => Finding {
    instant: Instant { second: judgment.second, cab: judgment.cab },
    topic: :judgment(judgment.said_he_knows),
  })

  (steps + judged).sorted_by(finding => finding.instant.second)
}
