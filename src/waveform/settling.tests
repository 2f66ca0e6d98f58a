data Found { times: List<Int>, ignored: Int }

// The samples are 100 ps apart, and the threshold is 0.
fn follow(hysteresis: Width, levels: [Level]) -> Found {
  var follower = Follower(Band { threshold: 0, hysteresis }, Point { time: 0, level: levels[0] })
  var times = List<Int>()
  for at in 1..levels.size {
    match follower.add(Point { time: 100 * at, level: levels[at] }) {
      :nothing => {}
      :add(edge) => times.push(edge.time)
      :withdraw_last => expect times.pop() is not none
    }
  }

  Found { times, ignored: follower.ignored }
}

test "a noisy edge is the last crossing before the signal settles" {
  expect follow(4, [-3, 1, -1, 1, 1, 3, -1, 3]) == Found { times: [250], ignored: 4 }
  expect follow(0, [-3, 1, -1, 1, 1, 3, -1, 3])
    == Found { times: [75, 150, 250, 575, 625], ignored: 0 }
}

test "a sample at the top of the band settles a signal, and one at the bottom doesn't" {
  expect follow(4, [-6, 2, -6]) == Found { times: [75, 125], ignored: 0 }
  expect follow(4, [6, -2, 6]) == Found { times: [], ignored: 2 }
}

test "half of an odd hysteresis isn't rounded" {
  expect follow(3, [-9, 1, -9]).ignored == 2 and follow(3, [-9, 2, -9]).ignored == 0
  expect follow(3, [9, -1, 9]).ignored == 2 and follow(3, [9, -2, 9]).ignored == 0
}

test "the first and last samples settle a signal, even inside the band" {
  expect follow(10, [-1, 1]) == Found { times: [50], ignored: 0 }
  expect follow(10, [0, -1, 1, -1]) == Found { times: [250], ignored: 2 }
  expect follow(10, [-1, 1, -1]) == Found { times: [], ignored: 2 }
}
