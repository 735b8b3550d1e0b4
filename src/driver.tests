import ./fixtures { at, yard }

// He has just finished loading. His truck's nose is at column 3, and he's about to drive east.
fn ready() -> Driver { Driver.new(yard().vehicles[0], 2) }

// Runs a second for each piece of news, and then some more with none.
fn after(news: [News], quiet_seconds: Int = 0) -> Driver {
  ground = yard().ground
  var driver = ready()
  for each_news in news { driver = driver.told(each_news, ground).driven() }
  for _ in 0..quiet_seconds { driver = driver.told(:nothing, ground).driven() }
  driver
}

test "the path is the next six seconds of the route" {
  expect ready().path_has(at(9, 1)) and ready().path_has(at(4, 3))
  expect not ready().path_has(at(10, 1)) and not ready().path_has(at(5, 4))
}

test "he stops for someone that he sees in his path, and for nobody else" {
  expect after([:seen(at(9, 2))]).is_stopped
  expect after([:seen(each(at(10, 2), at(5, 4)))]).has_moved()
  expect after([:nothing]).has_moved()
}

test "he goes on loading while someone is in his path" {
  loading = Driver.new(yard().vehicles[0], 0).told(:seen(at(5, 2)), yard().ground).driven()
  expect loading.progress == 1 and not loading.can_hear()
}

test "he supposes that she carried on walking, as far as the rock" {
  walking_west = [News.seen(at(8, 5)), :seen(at(7, 5))]
  expect after(walking_west, 2).belief == Belief { cell: at(5, 5), stride: :west, age: 2 }
  expect after(walking_west, 8).belief?.cell == at(4, 5)
  expect after(walking_west, 9).belief is none
}

test "he doesn't suppose that she walked through his own truck" {
  expect after([:seen(at(5, 2)), :seen(at(4, 2))], 5).belief?.cell == at(4, 2)
}

test "a call from someone that he saw walking tells him that she has stopped" {
  news = [News.seen(at(8, 5)), :seen(at(7, 5)), :called(:hold, at(7, 5))]
  expect after(news, 3).knows(at(7, 5))
}

test "two glimpses with a gap between them aren't a stride" {
  expect after([:seen(at(8, 5)), :nothing, :seen(at(7, 5))], 3).belief?.cell == at(7, 5)
}

test "he brakes for where he thinks she has walked to" {
  expect after([:seen(at(9, 5)), :seen(at(9, 4))], 1).is_stopped
}

test "he doesn't forget someone who was last standing in his path" {
  expect after([:seen(at(6, 2))], 100).progress == 2
}

test "he holds until she calls clear" {
  expect after([:called(:hold, at(9, 0)), :seen(at(9, 4))], 100).progress == 2
  expect after([:called(:hold, at(9, 0)), :called(:clear, at(9, 4))]).has_moved()
  expect after([:called(:hold, at(9, 0)), :called(:clear, at(9, 2))], 100).progress == 2
}

test "a guess that's right isn't knowing, but an acknowledged call is" {
  expect after([:seen(at(9, 0))]).knows(at(9, 0))
  expect not after([:seen(at(9, 0))], 1).knows(at(9, 0))
  expect after([:called(:hold, at(9, 0))], 20).knows(at(9, 0))
  expect not after([:called(:hold, at(9, 0))], 20).knows(at(9, 1))
}
