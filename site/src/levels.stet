// The levels, in the order that they're played.
import ./level { Cue, Level, Sketch, ant_plan }

pub const all: List<Level> = [
  first_crumb,
  old_paradox,
  leapfrog,
  long_way_round,
  parting_ways,
  one_must_give,
  rush_hour,
  orb_web,
]

const first_crumb = Level {
  id: "first-crumb",
  title: "First crumb",
  brief: "Pip is hungry, and the winch won't stop. Stretch ahead of an ant sets it back, so press a span on Pip's route to move the clamp there, and then start the winch.",
  design: Sketch {
    knots: [(0, 17), (24, 0), (34, 34), (54, 10)],
    spans: [("AB", :firm), ("BD", :soft), ("AC", :firm), ("CD", :firm), ("BC", :stiff)],
    clamps: "AC",
    arrows: "BDDB",
    winch: 30,
    ants: [ant_plan(:pip, "AD", strength: 30)],
  }.design(),
  par_seconds: 23,
  solution: :cues([Cue { name: :pip, leg: "AB", clamps: "BD" }]),
}

const old_paradox = Level {
  id: "old-paradox",
  title: "The old paradox",
  brief: "One span must stay free, so this rope gets no clamp. The crumb runs away three times as fast as Pip can walk. Just watch: the stripes that Pip has passed stay passed.",
  design: Sketch {
    knots: [(0, 0), (20, 0)],
    spans: [("AB", :soft)],
    clamps: "",
    arrows: "BA",
    winch: 15,
    ants: [ant_plan(:pip, "AB", strength: 30)],
  }.design(),
  par_seconds: 26,
  solution: :cues([]),
}

const leapfrog = Level {
  id: "leapfrog",
  title: "Leapfrog",
  brief: "No one place for the clamp will do. Stretch behind an ant costs it nothing, so move the clamp on as Pip goes, and let the spans that are done with take the pull.",
  design: Sketch {
    knots: [(0, 24), (14, 4), (30, 24), (46, 4), (60, 24)],
    spans: [("AB", :firm), ("BC", :soft), ("CD", :firm), ("DE", :soft)],
    clamps: "AB",
    arrows: "BCDED",
    winch: 12,
    ants: [ant_plan(:pip, "AE", strength: 56)],
  }.design(),
  par_seconds: 49,
  solution: :cues([
    Cue { name: :pip, leg: "AB", clamps: "BC" },
    Cue { name: :pip, leg: "CD", clamps: "DE" },
  ]),
}

const long_way_round = Level {
  id: "long-way-round",
  title: "The long way round",
  brief: "Soft rubber takes four times as much of a pull as stiff rubber does, so the short way won't stay short. Press a knot to turn its arrow.",
  design: Sketch {
    knots: [(0, 8), (20, 0), (42, 0), (62, 8), (10, 33), (31, 38), (52, 33)],
    spans: [
      ("AB", :soft),
      ("BC", :soft),
      ("CD", :soft),
      ("AE", :stiff),
      ("EF", :stiff),
      ("FG", :stiff),
      ("GD", :stiff),
      ("BF", :firm),
    ],
    clamps: "BC",
    arrows: "BCDCFBD",
    winch: 36,
    ants: [ant_plan(:pip, "AD", strength: 42)],
  }.design(),
  par_seconds: 33,
  solution: :cues([
    Cue { name: :pip, leg: "AE", clamps: "EF" },
    Cue { name: :pip, leg: "EF", clamps: "FG" },
    Cue { name: :pip, leg: "FG", clamps: "GD" },
  ]),
}

const parting_ways = Level {
  id: "parting-ways",
  title: "Parting ways",
  brief: "Each ant wants its own crumb, but they all obey the same arrows. Turn the one at B between Pip and Moss. Drag a clamp, or press it, to choose which one moves.",
  design: Sketch {
    knots: [(0, 20), (22, 20), (42, 2), (42, 38), (68, 0), (68, 40)],
    spans: [
      ("AB", :firm), ("BC", :firm), ("BD", :soft), ("CE", :soft), ("DF", :firm), ("CD", :stiff),
    ],
    clamps: "AB CD",
    arrows: "BCEFCD",
    winch: 16,
    ants: [ant_plan(:pip, "AE", strength: 38), ant_plan(:moss, "AF", strength: 38, start: 4)],
  }.design(),
  par_seconds: 34,
  solution: :cues([
    Cue { name: :pip, leg: "AB", clamps: "AB BD" },
    Cue { name: :moss, leg: "AB", clamps: "AB BC" },
    Cue { name: :pip, leg: "BC", clamps: "BC BD" },
    Cue { name: :moss, leg: "BD", clamps: "BD CE" },
    Cue { name: :pip, leg: "CE", clamps: "CE DF" },
  ]),
}

const one_must_give = Level {
  id: "one-must-give",
  title: "One must give",
  brief: "Three clamps, four spans, and every span is on somebody's way. Whichever you leave free takes the whole pull, however stiff it is.",
  design: Sketch {
    knots: [(2, 12), (22, 16), (45, -3), (8, 45), (49, 29)],
    spans: [("AB", :firm), ("BC", :soft), ("BD", :firm), ("BE", :stiff)],
    clamps: "AB BC BD",
    arrows: "BCBBB",
    winch: 10,
    ants: [ant_plan(:pip, "AC", strength: 16), ant_plan(:moss, "DE", strength: 16, start: 1)],
  }.design(),
  par_seconds: 16,
  solution: :cues([
    Cue { name: :moss, leg: "DB", clamps: "BC BD BE" },
    Cue { name: :moss, leg: "BE" },
    Cue { name: :pip, leg: "BC" },
  ]),
}

const rush_hour = Level {
  id: "rush-hour",
  title: "Rush hour",
  brief: "Three ants share one soft bridge, and Rue is coming the other way. What's behind one of them is still ahead of another.",
  design: Sketch {
    knots: [(0, 2), (0, 38), (22, 20), (50, 20), (72, 2), (72, 38)],
    spans: [
      ("AC", :firm),
      ("BC", :stiff),
      ("CD", :soft),
      ("DE", :firm),
      ("DF", :soft),
      ("AB", :stiff),
      ("EF", :stiff),
    ],
    clamps: "AB EF",
    arrows: "CCDFDD",
    winch: 22,
    ants: [
      ant_plan(:pip, "AF", strength: 48),
      ant_plan(:moss, "BE", strength: 48, start: 3),
      ant_plan(:rue, "FA", strength: 48, start: 6),
    ],
  }.design(),
  par_seconds: 46,
  solution: :cues([
    Cue { name: :pip, leg: "AC", clamps: "CD DF" },
    Cue { name: :pip, leg: "CD", clamps: "CD DE" },
    Cue { name: :rue, leg: "DC" },
    Cue { name: :moss, leg: "CD", clamps: "CD DF" },
    Cue { name: :pip, leg: "DF", clamps: "DE DF" },
    Cue { name: :rue, leg: "CA", clamps: "AC DE" },
    Cue { name: :moss, leg: "DE" },
  ]),
}

const orb_web = Level {
  id: "orb-web",
  title: "The orb web",
  brief: "Four ants, twelve spans and a furious winch. Everyone wants the far side, and the hub has only one arrow.",
  design: Sketch {
    knots: [(0, 22), (17, 0), (49, 0), (66, 22), (49, 44), (17, 44), (33, 22)],
    spans: [
      ("AB", :soft),
      ("BC", :firm),
      ("CD", :soft),
      ("DE", :firm),
      ("EF", :soft),
      ("FA", :firm),
      ("AG", :stiff),
      ("BG", :firm),
      ("CG", :soft),
      ("DG", :firm),
      ("EG", :stiff),
      ("FG", :soft),
    ],
    clamps: "AB CD EF",
    arrows: "GCGGGAD",
    winch: 64,
    ants: [
      ant_plan(:pip, "AD", strength: 26),
      ant_plan(:moss, "EB", strength: 26, start: 2),
      ant_plan(:rue, "CF", strength: 26, start: 4),
      ant_plan(:tam, "DA", strength: 26, start: 6),
    ],
  }.design(),
  par_seconds: 27,
  solution: :cues([
    Cue { name: :pip, leg: "AG", clamps: "BG CG DG" },
    Cue { name: :moss, leg: "EG", clamps: "CG DG FG" },
    Cue { name: :pip, leg: "GD", clamps: "AG DG FG" },
    Cue { name: :rue, leg: "GF", clamps: "AG BG FG" },
    Cue { name: :moss, leg: "GB" },
    Cue { name: :tam, leg: "GA" },
  ]),
}
