// The first screen: what to do, beside each vehicle's blind areas, which can be turned.
import extra/term_ui as ui
import extra/tui { Style }
import ./app { App }
import ./geometry { turned }
import ./map_view
import ./mark { longest_hold_seconds }
import ./scene { wave_meters }
import ./standing { passes_needed }
import ./tiles
import ./widgets { Phrase, key_line, legend, title_bar }

const headline = "You can see the trucks. That doesn't mean that their drivers can see you."

// With the headline, these just fit beside the drawing at 80 by 24.
const paragraphs: List<Text> = [
  "Run your errands on foot, then see your walk from each cab. Each step or wait takes a second, and nothing moves until you do. Walkways are safe. Crossings aren't: a driver brakes only for where he believes you are.",
  "Press a vehicle's number to radio it. If the driver answers, he holds until you press it again. He can't hear as he loads or tips, so wave with h: the nearest in {wave_meters} m holds if he sees you.",
  "{passes_needed} passes in a row sign you off. To pass, finish your errands, keep out of moving vehicles' paths, get 3/4 of your judgments right, never trust a driver who doesn't know, and call every hold clear within {longest_hold_seconds} seconds.",
]

pub fn show(edit app: App) {
  site = copy app.walk.site
  vehicles = site.vehicles
  vehicle = vehicles[app.card]
  title_bar(Phrase { before: "Where the Driver Can't See" }, corner: site.name)
  ui.row(height: :fill, () => {
    ui.column(width: :fill, padding: (1, 0), () => {
      ui.text(headline, style: Style { bold: true })
      ui.column(gap: 1, () => {
        for paragraph in paragraphs { ui.text(paragraph) }
      })
    })

    ui.panel("{vehicle.title()}: blind areas", width: :fixed(40), () => {
      ui.canvas((edit frame) => map_view.draw_card(edit frame, vehicle, app.card_heading))
    })
  })

  legend([
    (tiles.trainee(), "you"),
    (tiles.errand(), "errand"),
    (tiles.terrain(:walkway), "walkway"),
    (tiles.terrain(:crossing), "crossing"),
    (tiles.tracks(), "tracks"),
    (tiles.lamps(), "reversing"),
    (tiles.blind(), "blind"),
  ])
  key_line([("enter", "walk"), ("tab", "next vehicle"), ("←→", "turn it"), ("q", "quit")])
  if ui.is_pressed(:enter) { app.open_walk() }
  if ui.is_pressed(:tab) { app.card = (app.card + 1) % vehicles.size }
  if ui.is_pressed(:left) { app.card_heading = turned(app.card_heading, -1) }
  if ui.is_pressed(:right) { app.card_heading = turned(app.card_heading, 1) }
}
