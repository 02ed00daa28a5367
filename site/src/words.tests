import ./levels

expect length(290_000) == "29 cm"
expect length(9_994_000) == "999 cm"
expect length(9_995_000) == "10.0 m"

expect clock(1090) == "21.8 s"

test "a winning time has hundredths only where tenths would pass it off as par" {
  times = [1149, 1150, 1151, 1152, 1153].map(ticks => winning_time(ticks, levels.all[0]))
  expect times == ["23.0 s", "23.0 s", "23.02 s", "23.04 s", "23.1 s"]
}

expect duration(30.1) == "31 s"
expect duration(207.0) == "3 minutes"
expect duration(9638.0) == "3 hours"
expect duration(400_000.0) == "5 days"

expect listed(["Pip"]) == "Pip"
expect listed(["Pip", "Moss", "Rue"]) == "Pip, Moss and Rue"
