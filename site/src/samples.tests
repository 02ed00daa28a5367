// Webs that several tests use.
import ./ant { Name }
import ./design { Design }
import ./level { Sketch, errand }

pub const corner: Design = Sketch {
  knots: [(0, 0), (40, 0), (40, 30)],
  spans: [("AB", :firm), ("BC", :soft), ("AC", :stiff)],
  clamps: "AC",
  arrows: "BCB",
  winch: 18,
  errands: [errand(:pip, "AC", stamina: 40)],
}.design()

pub const largest: Design = Sketch {
  knots: [(0, 0), (26, 0), (53, 0), (80, 0), (0, 50), (26, 50), (53, 50), (80, 50)],
  spans: "AB BC CD EF FG GH AE BF CG DH AF CH".words().list().map(name => (Text(name), :firm)),
  clamps: "",
  arrows: "BABCAEFG",
  winch: 100,
  errands: Name.all.map(name => errand(name, "AH", stamina: 120, sets_out: 30)),
}.design()
