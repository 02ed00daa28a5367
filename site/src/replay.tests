import ./samples { corner }
import ./words

fn clamp(tick: Int, span: Int) -> TimedMove { TimedMove { tick, move: :clamp(0, span) } }

test "each of Corner's three wins takes its own time, which rounds up to its par" {
  wins = [
    win_by(corner.start(), [clamp(0, 1)]),
    win_by(corner.start(), [clamp(0, 0), clamp(400, 1)]),
    win_by(corner.start(), [TimedMove { tick: 0, move: :arrow(0, 2) }]),
  ]
  expect wins.map(it => words.clock(it.ticks)) == ["39.5 s", "37.0 s", "10.0 s"]
  expect wins[1].ticks == 1852 and wins.map(it => it.par_seconds()) == [40, 38, 10]
}

test "moves that leave an ant hungry are no win" {
  expect win_by(corner.start(), []) fails NoWin.ant_hungry
}

test "one refused move spoils a win, even if it comes too early or too late to matter" {
  end = win_by(corner.start(), [clamp(0, 1)]).ticks
  bad = each(clamp(5, 3), clamp(5, -1), clamp(5, 1), clamp(-1, 0), clamp(end, 0), clamp(9000, 0))
  expect win_by(corner.start(), [clamp(0, 1), bad]) fails NoWin.move_refused
}
