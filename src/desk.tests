// Runs the program's screens with no terminal, for the tests of each.
import extra/term_ui as ui
import extra/tui { Frame }
import ./app { App }
import ./fixtures { action_for }
import ./quarry
import ./site { Site }
import ./view

// A terminal that the program is running on.
pub data Desk { state: App, session: ui.Session }

// It starts just after the briefing.
pub fn Desk.new(site: Site, size: (Int, Int) = (80, 24)) -> Desk {
  var desk = Desk { state: App.new(site), session: ui.Session.new(size) }
  expect desk.state.screen is :briefing
  _ = desk.press("\r")
  desk
}

pub fn Desk.frame(edit self) -> Frame {
  edit state = @state
  @session.render((edit provider) => with ui.View = edit provider { view.show(edit state) })
}

pub fn Desk.screen(edit self) -> Text { @frame().text() }

// What a terminal sends for these keys, in which ^ v < and > stand for the arrows.
pub fn typed(keys: Str) -> Text {
  keys.replace("^", "\x1b[A").replace("v", "\x1b[B").replace(">", "\x1b[C").replace("<", "\x1b[D")
}

// Types the keys, and returns the screen.
pub fn Desk.press(edit self, keys: Str) -> Text {
  @session.send_keys(typed(keys))
  @screen()
}

// Takes a walk that's spelled as for `fixtures.walked`, and opens its review. She says yes to a
// question in an even second, and no in an odd one.
pub fn Desk.review_after(edit self, letters: Str) {
  for letter in letters.bytes {
    @state.act(action_for(letter))
    if @state.question is none { continue }
    while @state.question is not none { @state.answer(@state.walk.second() % 2 == 0) }
    @state.act(action_for(letter))
  }

  _ = @press("e\r")
  expect @state.screen is :review
}

// The review of a careless walk over all three of the quarry's roads, with calls to each driver.
pub fn toured_quarry(attempt: Size) -> Desk {
  var desk = Desk.new(quarry.load())
  for _ in 0..attempt { desk.state.walk_again() }
  desk.review_after(
    "wwwnnnnnnnn..1ssssssss1s" + "wwwwwwwwwsssnnn2ee..2" + "e".repeat(20) + "sssssssnnnnnnn..3ww"
  )
  desk
}
