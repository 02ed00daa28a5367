expect length(290_000) == "29 cm"
expect length(9_994_000) == "999 cm"
expect length(9_995_000) == "10.0 m"

expect clock(1090) == "21.8 s"

expect duration(30.1) == "31 s"
expect duration(207.0) == "3 minutes"
expect duration(9638.0) == "3 hours"
expect duration(400_000.0) == "5 days"

expect listed(["Pip"]) == "Pip"
expect listed(["Pip", "Moss", "Rue"]) == "Pip, Moss and Rue"
