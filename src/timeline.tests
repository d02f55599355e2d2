test "a pause moves the clock by exactly its length" {
  pause(3600)
  pause(0)
  pause(0.001)
  expect now() == 3600.001
}

// Takes each pause in turn, and returns the times at which they ended.
fn wake_times(delays: [u8]) -> List<Seconds> {
  delays.map(delay => {
    pause(Seconds(delay))
    now()
  })
}

test "tasks overlap, in whatever order they run" {
  delays: List<List<u8>> = [[2, 2, 2], [], [3, 1], [9]]
  times = simulate(only: [], () => together(delays.size, task => wake_times(delays[task])))
  expect times == [[2, 4, 6], [], [3, 4], [9]]
  expect wake_times([1]) == [10]
}

test "each task wakes when its own pauses add up" (delays: List<List<u8>>) {
  times = together(delays.size, task => wake_times(delays[task]))
  for task, own in delays {
    expect times[task] == List.filled_by(own.size, at => Seconds(own[..at + 1].sum(d => Int(d))))
  }

  expect now() == Seconds(delays.map(own => own.sum(d => Int(d))).max() else 0)
}
