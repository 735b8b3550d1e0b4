// Runs the program's screens with no terminal, for the tests of each.
import extra/term_ui as ui
import extra/tui { Frame }
import ./app { App }
import ./keys { actions_for, typed }
import ./quarry
import ./site { Site }
import ./view

// A terminal that the program is running on.
pub data Desk { state: App, session: ui.Session }

// It starts just after the briefing.
pub fn Desk.new(site: Site, size: (Int, Int) = (80, 24)) -> Desk {
  var desk = Desk { state: App.new(site), session: ui.Session.new(size) }
  expect desk.state.screen is :briefing
  _ = desk.press("\r")
  desk
}

pub fn Desk.frame(edit self) -> Frame {
  edit state = @state
  @session.render((edit provider) => with ui.View = edit provider { view.show(edit state) })
}

pub fn Desk.screen(edit self) -> Text { @frame().text() }

// They take effect when the screen is next drawn.
pub fn Desk.send(edit self, keys: Str) { @session.send_keys(typed(keys)) }

// Types the keys, and returns the screen.
pub fn Desk.press(edit self, keys: Str) -> Text {
  @send(keys)
  @screen()
}

// Takes a walk whose keys leave out the answers, and opens its review. She says yes to a question
// in an even second, and no in an odd one, and then takes the step.
pub fn Desk.review_after(edit self, keys: Str) {
  for action in actions_for(keys) {
    @state.act(action)
    if @state.question is none { continue }
    while @state.question is not none { @state.answer(@state.walk.second() % 2 == 0) }
    @state.act(action)
  }

  _ = @press("e\r")
  expect @state.screen is :review
}

// The review of a careless walk over all three of the quarry's roads, with calls to each driver.
pub fn toured_quarry(attempt: Size) -> Desk {
  var desk = Desk.new(quarry.load())
  for _ in 0..attempt { desk.state.walk_again() }
  desk.review_after(
    "←←←↑↑↑↑↑↑↑↑__1↓↓↓↓↓↓↓↓1↓" + "←←←←←←←←←↓↓↓↑↑↑2→→__2" + "→".repeat(20) + "↓↓↓↓↓↓↓↑↑↑↑↑↑↑__3←←"
  )
  desk
}
