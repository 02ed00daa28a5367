expect marks(25.5) == [0.0, 5.0, 10.0, 15.0, 20.0, 25.0]
expect marks(30.0) == [0.0, 10.0, 20.0, 30.0]
expect marks(661.0) == [0.0, 200.0, 400.0, 600.0]
expect marks(1.0) == [0.0, 1.0] and marks(2.0) == [0.0, 1.0, 2.0]
expect marks(4.0) == [0.0, 1.0, 2.0, 3.0, 4.0]

test "the walked part of a curve ends between two samples" {
  samples = [
    Sample { ticks: 0, ant: 0, knots: [200_000] },
    Sample { ticks: 50, ant: 100_000, knots: [300_000] },
    Sample { ticks: 100, ant: 400_000, knots: [400_000] },
  ]
  trip = Trip { name: :pip, stops: [0, 1], samples, ending: :arrived }
  plot = Plot(trip, Point {}, Point { x: 200.0, y: 40.0 })
  walked = each(-5, 75, 500)
  tip = plot.walked_by(trip, walked).last()
  expect tip == match walked {
    75 => Point { x: 150.0, y: 15.0 }
    500 => Point { x: 200.0, y: 0.0 }
    else => Point { x: 0.0, y: 40.0 }
  }
}
