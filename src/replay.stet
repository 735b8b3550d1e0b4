// A place in the record of a walk, and the controls that move it.
import ./review { vanishings }
import ./walk { Instant, Walk }

pub data Replay { at: Instant, is_playing: Bool = false }

// Moves through time, and stops at either end.
pub fn Replay.skip(edit self, taken: Walk, seconds: Int) {
  @at.second = (@at.second + seconds).clamp(0, taken.second())
  @is_playing = false
}

// Playing from the end starts over.
pub fn Replay.play_or_pause(edit self, taken: Walk) {
  if not @is_playing and @at.second == taken.second() { @at.second = 0 }
  @is_playing = not @is_playing
}

pub fn Replay.play_a_second(edit self, taken: Walk) {
  @skip(taken, 1)
  @is_playing = @at.second < taken.second()
}

pub fn Replay.next_cab(edit self, taken: Walk) {
  @at.cab = (@at.cab + 1) % taken.site.vehicles.size
}

// Goes to the next time that this driver lost sight of her, or else around to the first.
pub fn Replay.next_vanishing(edit self, taken: Walk) {
  seconds = vanishings(taken.scenes, @at.cab)
  @at.second = seconds.first_where(second => second > @at.second) else seconds.first() else return
  @is_playing = false
}

// When she went out of this driver's sight, or none if he sees her now or hasn't seen her yet.
pub fn Replay.vanished_at(self, taken: Walk) -> Size? {
  // He saw her in the second before, and hasn't since.
  claim if result is some(vanished) {
    1 <= vanished <= @at.second
      and taken.scenes[vanished - 1].cabs[@at.cab].sight is :seen
      and every second in vanished..=@at.second {
        taken.scenes[second].cabs[@at.cab].sight is not :seen
      }
  } else {
    taken.scenes[@at.second].cabs[@at.cab].sight is :seen
      or every second in 0..=@at.second { taken.scenes[second].cabs[@at.cab].sight is not :seen }
  }

  last_seen =
    try taken.scenes[..@at.second + 1].find_last_where(scene => scene.cabs[@at.cab].sight is :seen)
  if last_seen < @at.second { last_seen + 1 } else { none }
}
