// The state of the interface, and what the trainee can do to it. The screens have all the words,
// and the keys.
import ./geometry { Heading }
import ./mark { Mark }
import ./replay { Replay }
import ./review { Finding }
import ./scene { Action, Scene }
import ./site { Site }
import ./standing { Standing }
import ./walk { Instant, Judgment, Refusal, Walk }

pub type Screen = briefing | walk | review | replay

// She has been stopped before `action`, to judge the driver of `cab`.
pub data Question { action: Action, cab: Size }

// What came of her last key. The walk's screen puts it in words.
pub type Notice =
  | nothing
  | refused(Refusal)
  | judgment_noted
  | errand_done
  | call_unanswered(number: Int)
  | wave_unanswered
  | stopping(cab: Size)  // he answered her call, and holds
  | cleared(cab: Size)   // he answered her clear call
  | flashed(cab: Size)   // he answered her wave, and holds

pub type App {
  pub readonly screen: Screen = :briefing,
  // It's a walk from a record, which the instructor is looking at.
  pub readonly is_reopened: Bool = false,
  // The vehicle that the briefing shows, and the way that it has been turned.
  pub card: Size = 0,
  pub card_heading: Heading = 0,
  pub readonly walk: Walk,
  // Whether each walk before this one passed.
  pub readonly earlier_passes: List<Bool>,
  pub readonly notice: Notice = :nothing,
  pub question: Question? = none,
  // The review's list, and the row that's chosen.
  pub readonly findings: List<Finding> = [],
  pub selected: Size = 0,
  // The mark that the review shows.
  pub readonly mark: Mark,
  pub replay: Replay = Replay { at: Instant { second: 0, cab: 0 } },
  // Otherwise the replay turns with the cab.
  pub is_north_up: Bool = true,
}
  // Nobody can walk from a reopened walk.
  claim if @is_reopened { @screen is :review | :replay }
  claim every method { @is_reopened == old @is_reopened }

  claim @walk.attempt == @earlier_passes.size

  // The review and the replay have the whole list, and it's for the walk that they show.
  claim if @screen is :review | :replay { @findings == review.findings(@walk) }
  claim if @screen is :review | :replay { @mark == Mark.of(@walk) }

  // An earlier result never changes, and only the end of a walk adds one.
  claim every method except [walk_again] { @earlier_passes == old @earlier_passes }

  // Only her actions add to the record, and only a new walk replaces it.
  claim every method except [act, walk_again] { identical(@walk.scenes, old @walk.scenes) }

  // Only her answers add to the judgments.
  claim every method except [answer, walk_again] { @walk.judgments == old @walk.judgments }

pub fn App.new(site: Site) -> App { App.after(Frozen.of(site), []) }

// It's at the briefing for the walk that comes after these.
pub fn App.after(site: Frozen<Site>, earlier_passes: [Bool]) -> App {
  next = Walk.new(site, earlier_passes.size)
  App { mark: Mark.of(next), walk: next, earlier_passes }
}

// It's at the review of this walk.
pub fn App.reopen(take taken: Walk, earlier_passes: [Bool]) -> App {
  require taken.attempt == earlier_passes.size

  App {
    screen: :review,
    is_reopened: true,
    findings: review.findings(taken),
    mark: Mark.of(taken),
    walk: taken,
    earlier_passes,
  }
}

// Her standing after the walk that's being reviewed.
pub fn App.standing(self) -> Standing {
  require @screen is :review

  claim result == Standing.after(@earlier_passes + [Mark.of(@walk).is_pass()])

  Standing.after(@earlier_passes + [@mark.is_pass()])
}

pub fn App.open_briefing(edit self) {
  require not @is_reopened

  @screen = :briefing
}

pub fn App.open_walk(edit self) {
  require not @is_reopened

  @screen = :walk
}

pub fn App.end_walk(edit self) {
  require @screen is :walk

  @walk.abandon()
}

pub fn App.open_review(edit self) {
  @findings = review.findings(@walk)
  @mark = Mark.of(@walk)
  @screen = :review
}

pub fn App.replay_from_start(edit self) {
  require @screen is :review

  @replay = Replay { at: Instant { second: 0, cab: 0 }, is_playing: true }
  @screen = :replay
}

// Opens the replay at the chosen row of the review, or at the start if there are no rows.
pub fn App.replay_selected(edit self) {
  require @screen is :review

  finding = @findings.get(@selected) else return @replay_from_start()
  @replay = Replay { at: finding.instant() }
  @screen = :replay
}

pub fn App.close_replay(edit self) {
  require @screen is :replay

  @screen = :review
}

pub fn App.walk_again(edit self) {
  require not @is_reopened

  claim @earlier_passes == old @earlier_passes + [Mark.of(old @walk).is_pass()]

  self = App.after(@walk.site, @earlier_passes + [Mark.of(@walk).is_pass()])
  @screen = :walk
}

fn App.ask_before(edit self, action: Action) {
  @question = @walk.question_before(action).map(cab => Question { action, cab })
}

// She isn't told whether she's right, and the step isn't taken for her, as she may think better of
// it.
pub fn App.answer(edit self, said_he_knows: Bool) {
  require @screen is :walk

  // What she said is recorded, of the driver that she was asked about, in this second.
  claim @walk.judgments
    == if old @question is some(asked) {
      old @walk.judgments
        + [Judgment { instant: Instant { second: @walk.second(), cab: asked.cab }, said_he_knows }]
    } else {
      old @walk.judgments
    }

  question = @question else return
  @walk.judge(question.cab, said_he_knows)
  @ask_before(question.action)
  @notice = :judgment_noted
}

pub fn App.act(edit self, action: Action) {
  require @screen is :walk

  // The action is recorded, unless it's refused or she has a driver to judge first.
  spec before = old @walk
  claim if before.refusal(action) is none and before.question_before(action) is none {
    identical(
      @walk.scenes,
      before.scenes + [Frozen.of(before.now().next(before.site.ground, action))],
    )
  } else {
    identical(@walk, before)
  }

  // No driver's hold ends while she's on his tracks.
  claim every index, cab in @walk.now().cabs {
    if before.now().cabs[index].driver.is_holding and not cab.driver.is_holding {
      every leg in cab.driver.vehicle.route.legs { not leg.swept.has(@walk.now().trainee) }
    }
  }

  @ask_before(action)
  if @question is not none { return }

  errands_before = @walk.errands_done
  @walk.act(action) catch refusal {
    @notice = :refused(refusal)
    return
  }

  @notice = notice_after(action, @walk.now(), @walk.errands_done > errands_before)
}

// A call or a wave can do an errand too, but she's told only whether it was answered.
fn notice_after(action: Action, now: Scene, has_done_errand: Bool) -> Notice {
  for index, cab in now.cabs {
    match cab.reply {
      :radio => return if cab.driver.is_holding { :stopping(index) } else { :cleared(index) }
      :lights => return :flashed(index)
      none => {}
    }
  }

  match action {
    :radio(number) => :call_unanswered(number)
    :wave => :wave_unanswered
    :step(_) | :wait => if has_done_errand { :errand_done } else { :nothing }
  }
}
