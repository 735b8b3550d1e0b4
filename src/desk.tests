// Runs the program's screens with no terminal, for the tests of each.
import extra/term_ui as ui
import extra/tui { Frame, Style }
import ./app { App }
import ./browser { Browser }
import ./fixtures { record_of, yard }
import ./keys { actions_for, typed }
import ./list_screen
import ./quarry
import ./site { Site }
import ./tiles { Tile }
import ./view
import ./walk { Event }

// A terminal that shows the trainee's App, or the instructor's Browser.
pub data Desk<State = App> {
  state: State,
  pass: fn(edit State, edit ui.ViewProvider),
  session: ui.Session,
}

// It starts just after the briefing.
pub fn trainees_desk(site: Site, size: (Int, Int) = (80, 24)) -> Desk {
  var desk = Desk { state: App.new(site), pass: view.pass, session: ui.Session.new(size) }
  expect desk.state.screen is :briefing
  _ = desk.press("\r")
  desk
}

// It starts at the list of a record that has these walks.
pub fn instructors_desk(site_text: Str, walks: [List<Event>]) -> Desk<Browser> {
  state = Browser.new(record_of(site_text, walks))
  Desk { state, pass: list_screen.pass, session: ui.Session.new((80, 24)) }
}

pub fn Desk.frame(edit self) -> Frame {
  edit state = @state
  pass = @pass
  @session.render((edit provider) => pass(edit state, edit provider))
}

pub fn Desk.screen(edit self) -> Text { @frame().text() }

// They take effect when the screen is next drawn.
pub fn Desk.send(edit self, keys: Str) { @session.send_keys(typed(keys)) }

// Types the keys, and returns the screen.
pub fn Desk.press(edit self, keys: Str) -> Text {
  @send(keys)
  @screen()
}

// What she's shown in the yard after these keys.
pub fn yard_screen(keys: Str) -> Text {
  var desk = trainees_desk(yard())
  desk.press(keys)
}

// Takes a walk whose keys leave out the answers, and opens its review. She says yes to a question
// in an even second, and no in an odd one, and then takes the step.
pub fn review_after(edit desk: Desk, keys: Str) {
  for action in actions_for(keys) {
    desk.state.act(action)
    if desk.state.question is none { continue }
    while desk.state.question is not none { desk.state.answer(desk.state.walk.second() % 2 == 0) }
    desk.state.act(action)
  }

  _ = desk.press("e\r")
  expect desk.state.screen is :review
}

// The review of a careless walk over all three of the quarry's roads, with calls to each driver.
pub fn toured_quarry(attempt: Size) -> Desk {
  var desk = trainees_desk(quarry.load())
  for _ in 0..attempt { desk.state.walk_again() }
  review_after(
    edit desk,
    "←←←↑↑↑↑↑↑↑↑__1↓↓↓↓↓↓↓↓1↓" + "←←←←←←←←←↓↓↓↑↑↑2→→__2" + "→".repeat(20) + "↓↓↓↓↓↓↓↑↑↑↑↑↑↑__3←←",
  )
  desk
}

// Each tile of a frame, by row and column.
pub fn tiles_on(frame: Frame) -> List<List<Tile>> {
  frame.runs().map(runs => {
    chars = runs.flat_map(run => run.text.char_list().map(char => (char, run.style)))
    List.filled_by(frame.columns / 2, x => {
      (first, style) = chars.get(2 * x) else (' ', Style {})
      (second, _) = chars.get(2 * x + 1) else (' ', Style {})
      Tile { text: "{first}{second}", style }
    })
  })
}
