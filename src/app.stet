// The state of the interface, and what the trainee can do to it. It knows nothing of the screen.
import ./scene { Action }
import ./site { Site }
import ./walk { Walk }

pub data App {
  walk: Walk,
  // What came of the last key.
  notice: Text = "",
}

pub fn App.new(site: Site) -> App { App { walk: Walk.new(Frozen.of(site), 0) } }

pub fn App.act(edit self, action: Action) {
  errands_before = @walk.errands_done
  @walk.act(action) catch refusal {
    @notice = refusal.message
    return
  }

  @notice = if action is :radio(number) {
    @radio_reply(number)
  } else if @walk.errands_done > errands_before {
    "Done. Your next errand is at the top."
  } else {
    ""
  }
}

fn App.radio_reply(self, number: Int) -> Text {
  now = @walk.now()
  cab = now.cabs.first_where(cab => cab.has_answered)
    else return "No answer from {number}. A call isn't an acknowledgment."
  title = cab.driver.vehicle.title()
  if cab.driver.is_holding {
    "{title}: \"Copy, I'm stopping. Call me when you're clear.\""
  } else {
    "{title}: \"Copy, you're clear.\""
  }
}
