// Whether a walk passes, and why not.
import ./review { count_judgments, driver_knew, path_steps }
import ./scene { Scene }
import ./walk { Walk }

pub const longest_hold_seconds = 30

// Why a walk fails, in the order that the reasons are given.
pub table Reason | phrase: Str {
  struck         | "struck"
  unfinished     | "unfinished"
  in_a_path      | "in a path"
  trusted        | "trusted"
  misjudged      | "misjudged"
  long_hold      | "long hold"
  no_clear       | "no clear"
}

// `seconds` is how long the walk took.
pub data Mark { seconds: Size, reasons: List<Reason> }

pub fn Mark.is_pass(self) -> Bool {
  claim result == (@reasons.size == 0)

  @reasons.is_empty()
}

pub fn Mark.verdict(self) -> Text {
  if @is_pass() { "pass" } else { "fail ({@reasons.map(reason => reason.phrase).join(", ")})" }
}

// This driver was holding as each of the 31 seconds up to `end` began.
spec fn is_overdue_at(scenes: [Frozen<Scene>], cab: Int, end: Int) -> Bool {
  end >= 31 and every second in end - 31..end { scenes[second].cabs[cab].driver.is_holding }
}

// A second counts toward a hold if he was holding as it began. So the one in which he acknowledges
// her doesn't, and the one in which he answers her clear call does.
fn has_long_hold(scenes: [Frozen<Scene>], cab: Size) -> Bool {
  proved require every scene in scenes { cab < scene.cabs.size }

  claim result == any end in 0..scenes.size { is_overdue_at(scenes, cab, end) }

  var held = 0
  for second in 1..scenes.size {
    invariant 0 <= held < second and held <= 30
    invariant every past in second - 1 - held..second - 1 {
      scenes[past].cabs[cab].driver.is_holding
    }

    invariant held == second - 1 or not scenes[second - 2 - held].cabs[cab].driver.is_holding

    held = if scenes[second - 1].cabs[cab].driver.is_holding { held + 1 } else { 0 }
    if held > longest_hold_seconds { return true }
  }

  false
}

fn applies(reason: Reason, taken: Walk) -> Bool {
  match reason {
    :struck => taken.outcome is :struck
    :unfinished => taken.outcome is not :struck and taken.errand() is not none
    :in_a_path => not path_steps(taken.scenes).is_empty()
    :trusted => count_judgments(taken, :too_trusting) > 0
    :misjudged => 4 * count_judgments(taken, :right) < 3 * taken.judgments.size
    :long_hold => any cab in 0..taken.site.vehicles.size { has_long_hold(taken.scenes, cab) }
    :no_clear => taken.now().cabs.any(cab => cab.driver.is_holding)
  }
}

// A walk that's still going is marked as if she had ended it there.
pub fn Mark.of(taken: Walk) -> Mark {
  claim result.seconds == taken.scenes.size - 1
  claim result.reasons.has(:struck) == (taken.outcome is :struck)
  claim result.reasons.has(:unfinished)
    == (taken.outcome is not :struck and taken.errands_done < taken.site.errands.size)
  claim result.reasons.has(:in_a_path) == (path_steps(taken.scenes).size > 0)
  claim result.reasons.has(:trusted) == any judgment in taken.judgments {
    judgment.said_he_knows and not driver_knew(taken, judgment.instant)
  }

  claim result.reasons.has(:misjudged)
    == (4 * taken.judgments.count(
      judgment => judgment.said_he_knows == driver_knew(taken, judgment.instant)
    ) < 3 * taken.judgments.size)
  claim result.reasons.has(:long_hold) == any cab in 0..taken.site.vehicles.size {
    any end in 0..taken.scenes.size { is_overdue_at(taken.scenes, cab, end) }
  }

  claim result.reasons.has(:no_clear) == any cab in taken.now().cabs { cab.driver.is_holding }

  // In a walk that passes, she was never run over, or in the way of a vehicle that was moving.
  claim if result.is_pass() {
    every scene in taken.scenes {
      every cab in scene.cabs {
        not cab.driver.has_hit(scene.trainee)
          and not ((cab.driver.has_moved() or cab.driver.will_move())
            and cab.driver.path_has(scene.trainee))
      }
    }
  }

  Mark { seconds: taken.second(), reasons: Reason.all.filter(reason => applies(reason, taken)) }
}
