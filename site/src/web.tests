const triangle: List<Span> = [
  Span { from: 0, to: 1, stiffness: :soft, length: 1000 },
  Span { from: 1, to: 2, stiffness: :firm, length: 2000 },
  Span { from: 2, to: 0, stiffness: :stiff, length: 3000 },
]

fn clamped_at(take clamps: List<Int>) -> Web {
  Web.of(triangle, clamps, [0, 1, 2]) else panic("the triangle was refused")
}

fn lengths(web: Web) -> List<Int> { web.spans.map(span => Int(span.length)) }

test "a pull goes to the free spans, by their stiffness" {
  var web = clamped_at([1])
  web.stretch(500)
  expect lengths(web) == [1400, 2000, 3100]
}

test "the only free span takes the whole pull, however stiff it is" {
  var web = clamped_at([0, 1])
  web.stretch(500)
  expect lengths(web) == [1000, 2000, 3500]
}

test "a span keeps the length that it had when it was clamped" {
  var web = clamped_at([1])
  web.stretch(500)
  expect web.move_clamp(0, 0)
  web.stretch(300)
  expect lengths(web) == [1400, 2200, 3200]
}

test "a clamp can't join another, or leave the web" {
  var web = clamped_at([0, 1])
  expect not web.move_clamp(0, 1) and not web.move_clamp(0, 3) and not web.move_clamp(2, 2)
  expect web.clamps == [0, 1]
}

test "an arrow only points along a span of its own knot" {
  var web = clamped_at([])
  expect not web.point_arrow(0, 1)
  expect web.point_arrow(0, 2)
  expect web.arrows == [2, 1, 2]
}

test "a web that breaks a rule can't be made" {
  expect Web.of(triangle, [0, 1, 2], [0, 1, 2]) is none
  expect Web.of(triangle, [1, 1], [0, 1, 2]) is none
  expect Web.of(triangle, [3], [0, 1, 2]) is none
  expect Web.of(triangle, [0], [1, 1, 2]) is none
  expect Web.of([], [], []) is none
}
