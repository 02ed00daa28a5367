import ./levels

test "the forecast is just what happens, after any moves" (moves: List<(u8, u8, u8)>) {
  var now = levels.all[4].start()
  var timeline = Timeline(now)
  for (delay, clamp, span) in moves[..min(moves.size, 3)] {
    for _ in 0..delay {
      now.step()
      timeline.step()
    }

    move = Move.clamp(Int(clamp % 2), Int(span % 6))
    expect timeline.make(move) == now.make(move)
  }

  while not now.is_over() { now.step() }
  expect timeline.frames.last() == now
  for i in 1..timeline.frames.size { expect timeline.frames[i - 1].tick < timeline.frames[i].tick }
}

test "a branch keeps the past as it was" {
  var timeline = Timeline(levels.all[0].start())
  for _ in 0..110 { timeline.step() }
  expect timeline.make(:clamp(0, 1))

  opening = timeline.frames[..7]
  expect opening.map(frame => frame.tick) == [0, 25, 50, 75, 100, 110, 125]
  expect opening.map(frame => frame.web.clamps[0]) == [2, 2, 2, 2, 2, 1, 1]
}
