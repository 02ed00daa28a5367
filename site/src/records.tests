import ./commentary
import ./game { Game }
import ./levels

// First crumb, with the clamp moved to BD after this many ticks.
fn clamp_bd_after(ticks: Int) -> Game {
  var now = levels.all[0].start()
  for _ in 0..ticks { now.step() }
  expect now.make(:clamp(0, 1))
  while not now.is_over() { now.step() }
  now
}

fn standing_after(wins: [Game]) -> Standing {
  var records = Records {}
  for end in wins { records.note_win(levels.all[0].id, end.tick) }
  records.standing(levels.all[0])
}

test "a win in exactly par earns a star" {
  end = clamp_bd_after(32)
  expect end.is_won() and end.tick == 1150
  expect standing_after([end]) == :within_par
  expect commentary.verdict(end, levels.all[0])
    == "Pip is fed, in 23.0 s! That's within par, and earns a star."
}

test "a win that's just over par earns none, and its time doesn't read as par" {
  end = clamp_bd_after(33)
  expect end.is_won() and end.tick == 1152
  expect standing_after([end]) == :solved
  expect commentary.verdict(end, levels.all[0])
    == "Pip is fed, in 23.04 s! Make it 23 s for a star."
}

test "a star is kept after a slower win, and can be earned after one" {
  (at_par, over_par) = (clamp_bd_after(32), clamp_bd_after(33))
  expect standing_after([at_par, over_par]) == :within_par
  expect standing_after([over_par, at_par]) == :within_par
}

test "one tick over par loses the star on every web, and a win counts only on its own" {
  played = levels.all[each(0..levels.all.size)]
  par = played.par_seconds else panic("one of the eight has no par")
  var records = Records {}
  records.note_win(played.id, par * 50 + 1)
  expect records.standing(played) == :solved
  records.note_win(played.id, par * 50)
  expect records.standing(played) == :within_par
  expect levels.all.count(it => records.standing(it) != :unsolved) == 1
}
