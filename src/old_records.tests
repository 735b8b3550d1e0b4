// Records that earlier versions wrote, byte for byte.
//
// A record has only what she did, so a change to the traffic or the drivers would change old walks.
// If a test here fails, don't rewrite the file: keep the old rules for the records that had them.
import ./fixtures { record_text }
import ./mark { Mark }
import ./record { Record }
import ./record_file
import ./walk { Walk }

// It's from before there were waves.
const first_version: Str = embed "old_records/first_version.rec"

// She waves from behind the van, and again from where he can see her.
const first_waves: Str = embed "old_records/first_waves.rec"

// In each of these, she calls clear from the van's tracks.
pub const blind_pit: Str = embed "old_records/blind_pit.rec"
pub const roadside: Str = embed "old_records/roadside.rec"

// The sites of these would now be refused, as would the roadside's.
pub const cross: Str = embed "old_records/cross.rec"
pub const wall: Str = embed "old_records/wall.rec"

fn Record.retaken(self, attempt: Size) -> Walk {
  Walk.retake(@site, attempt, @walks[attempt].events)
}

test "the same walks are still written as the same bytes" {
  file = each(first_version, first_waves, blind_pit, roadside, cross, wall)
  contents = record_file.read(file)
  expect record_text(contents.site_text, contents.walks) == file
}

test "a record that the first version wrote has the same walks" {
  past = Record.read(first_version)
  expect past.walks.map(each => each.mark)
    == [Mark { seconds: 6, reasons: [] }, Mark { seconds: 3, reasons: [:struck, :in_a_path] }]
  expect past.retaken(1).scenes.map(scene => (scene.cabs[0].driver.progress, scene.cabs[0].sight))
    == [(17, :seen), (18, :seen), (19, :seen), (20, :under_vehicle)]
}

test "a record that the first version with waves wrote has the same walk" {
  past = Record.read(first_waves)
  expect past.walk_line(0) == "Walk 1, 0:05: pass"
  expect past.retaken(0).scenes.map(scene => scene.cabs[0].driver.is_holding)
    == [false, false, false, true, false, false]
}

test "a clear call that she once made from the tracks stands" {
  (file, time, held) = each((blind_pit, "1:09", "-----hh"), (roadside, "0:05", "-hhh"))
  past = Record.read(file)
  expect past.walk_line(0) == "Walk 1, {time}: pass"
  holds =
    past.retaken(0).scenes.map(scene => if scene.cabs[0].driver.is_holding { "h" } else { "-" })
  expect holds.join("") == held.pad_end(holds.size, '-')
}

test "a van that once drove through a wall or another van still does in its record" {
  past = Record.read(each(cross, wall))
  expect past.walk_line(0) == "Walk 1, 0:02: pass"
  expect past.retaken(0).scenes.map(scene => scene.cabs[0].driver.cab()).map(cab => (cab.x, cab.y))
    == [(7, 5), (8, 3), (10, 2)]
}
