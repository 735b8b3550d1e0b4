// The state of the interface, and what the trainee can do to it. It knows nothing of the screen.
import ./geometry { Heading }
import ./replay { Replay }
import ./review { Finding, Instant }
import ./scene { Action }
import ./site { Site }
import ./walk { Walk }

pub type Screen = briefing | walk | review | replay

// She has been stopped before `action`, to judge the driver of `cab`.
pub data Question { action: Action, cab: Size }

pub data App {
  screen: Screen = :briefing,
  // The vehicle that the briefing shows, and the way that it has been turned.
  card: Size = 0,
  card_heading: Heading = 0,
  walk: Walk,
  // How many walks came before this one.
  attempt: Size = 0,
  // What came of the last key.
  notice: Text = "",
  question: Question? = none,
  // The review's list, and the row that's chosen.
  findings: List<Finding> = [],
  selected: Size = 0,
  replay: Replay = Replay { at: Instant { second: 0, cab: 0 } },
  // Otherwise the replay turns with the cab.
  is_north_up: Bool = true,
}

pub fn App.new(site: Site) -> App { App { walk: Walk.new(Frozen.of(site), 0) } }

pub fn App.open_review(edit self) {
  @findings = review.findings(@walk)
  @screen = :review
}

pub fn App.replay_from_start(edit self) {
  @replay = Replay { at: Instant { second: 0, cab: 0 }, is_playing: true }
  @screen = :replay
}

// Opens the replay at the chosen row of the review, or at the start if there are no rows.
pub fn App.replay_selected(edit self) {
  finding = @findings.get(@selected) else return @replay_from_start()
  @replay = Replay { at: finding.instant }
  @screen = :replay
}

pub fn App.walk_again(edit self) {
  self = App { screen: :walk, walk: Walk.new(@walk.site, @attempt + 1), attempt: @attempt + 1 }
}

fn App.ask_before(edit self, action: Action) {
  @question = @walk.question_before(action).map(cab => Question { action, cab })
}

// She isn't told whether she's right, and the step isn't taken for her, as she may think better of
// it.
pub fn App.answer(edit self, said_he_knows: Bool) {
  question = @question else return
  @walk.judge(question.cab, said_he_knows)
  @ask_before(question.action)
  @notice = "Noted. Now step out, wait or radio. The review will tell."
}

pub fn App.act(edit self, action: Action) {
  @ask_before(action)
  if @question is not none { return }

  errands_before = @walk.errands_done
  @walk.act(action) catch refusal {
    @notice = refusal.message
    return
  }

  @notice = if action is :radio(number) {
    @radio_reply(number)
  } else if @walk.errands_done > errands_before {
    "Done. Your next errand is at the top."
  } else {
    ""
  }
}

fn App.radio_reply(self, number: Int) -> Text {
  now = @walk.now()
  cab = now.cabs.first_where(cab => cab.has_answered)
    else return "No answer from {number}. A call isn't an acknowledgment."
  title = cab.driver.vehicle.title()
  if cab.driver.is_holding {
    "{title}: \"Copy, I'm stopping. Call me when you're clear.\""
  } else {
    "{title}: \"Copy, you're clear.\""
  }
}
