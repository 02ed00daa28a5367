import ./levels
import ./trip { Sample }

expect length(290_000) == "29 cm"
expect length(9_994_000) == "999 cm"
expect length(9_995_000) == "10.0 m"
expect whole_cm(9_995_000) == "1000 cm"

expect clock(1090) == "21.8 s"

test "a winning time has hundredths only where tenths would pass it off as par" {
  times = [1149, 1150, 1151, 1152, 1153].map(ticks => winning_time(ticks, levels.all[0]))
  expect times == ["23.0 s", "23.0 s", "23.02 s", "23.04 s", "23.1 s"]
}

type Gap = Int where 200_000 <= it <= 5_000_000

test "a gap's growth reads as 1.5 or more just when the trip is against the odds" (first: Gap) {
  widest = first * each(100, 144, 145, 147, 149, 150, 151, 155, 300) / 100 + each(-1, 0, 1)
  samples = [
    Sample { ticks: 0, ant: 0, knots: [first] },
    Sample { ticks: 1, ant: 0, knots: [widest] },
  ]
  arrival = Trip { name: :pip, stops: [0, 1], samples, ending: :arrived }

  factor = F64(widest) / F64(first)
  written = growth(factor)
  figure = written.strip_prefix("×")?.to_float() else panic("the growth isn't a number")
  expect (figure >= 1.5) == arrival.beat_the_odds()
  expect figure.is_near(factor, 0.0501)
}

expect duration(30.1) == "31 s"
expect duration(207.0) == "3 minutes"
expect duration(9638.0) == "3 hours"
expect duration(400_000.0) == "5 days"

expect listed(["Pip"]) == "Pip"
expect listed(["Pip", "Moss", "Rue"]) == "Pip, Moss and Rue"
