import test_tabs { BrowserTab, css, open_tab, role, wait }
import ./helpers { cut_off, figures, outlooks }
import ./logbook { Logbook }
import ./storage_helpers { store_logbook }
import ./trip { Sample }
import ./workshop_helpers { open_workshop }

with test_tabs

// Reads a line's points back as seconds and centimeters, given the figures at the top right corner.
fn read_line(tab: BrowserTab, selector: Str, corner: Point) -> List<Point> {
  points = tab.attribute(css(selector), "points") else panic("the line has no points")
  points.words().list().map(pair => {
    [x, y] = pair.split(',').list().filter_map(part => part.to_float()) else panic("not a point")
    Point {
      x: corner.x * (x - top_left.x) / (bottom_right.x - top_left.x),
      y: corner.y * (bottom_right.y - y) / (bottom_right.y - top_left.y),
    }
  })
}

// With BD clamped, the route is 61 cm and grows by 60/7 cm a second, for 21.86 seconds.
const growth = 60.0 / 7.0
const clamped_corner = Point { x: 21.86, y: 61.0 + growth * 21.86 }

test "the chart's lines are the textbook's" {
  tab = open_tab("/")
  tab.click("Clamp BD")
  for at in read_line(tab, ".crumb-line", clamped_corner) {
    expect at.y.is_near(61.0 + growth * at.x, 0.05)
  }

  for at in read_line(tab, ".on-foot", clamped_corner) { expect at.y.is_near(5.0 * at.x, 0.05) }

  ant_line = read_line(tab, ".forecast", clamped_corner)
  expect ant_line.size > 40
  for at in ant_line {
    first_span = 29.0 + growth * at.x
    expected = if at.x < 15.46 {
      first_span * 5.0 / growth * (first_span / 29.0).ln()
    } else {
      first_span + 5.0 * (at.x - 15.46)
    }

    expect at.y.is_near(expected, 0.3)
  }
}

// The gap on AB is widest at 29 * (5 / 8.57) * e^0.714 = 34.6 cm, and BD adds its 32.
test "the chart's axes and figures fit the trip" {
  tab = open_tab("/")
  tab.click("Clamp BD")
  expect tab.texts(css(".chart .time")) == ["0 s", "5 s", "10 s", "15 s", "20 s"]
  expect tab.texts(css(".chart .distance")) == ["0", "50", "100", "150", "200"]
  expect tab.texts(css(".chart .stop")) == ["D", "B"]
  expect figures(tab) == ["61 cm", "67 cm", "109 cm", "139 cm"]
  [low, high] = read_line(tab, ".widest", clamped_corner) else panic("the bar has two ends")
  expect (high.y - low.y).is_near(66.6, 0.2)
}

test "the solid line reaches as far as the clock" {
  tab = open_tab("/")
  tab.click("Clamp BD")
  tab.click("Start the winch")
  wait(3230ms)
  tip = read_line(tab, ".so-far", clamped_corner).last() else panic("the line is empty")
  expect tip.x.is_near(3.22, 0.021)
}

test "a lost ant's chart has no crumb to chase" {
  tab = open_tab("/")
  expect tab.count(css(".crumb-line")) == 1
  tab.click("Turn B, which points to D")
  tab.click("Turn B, which points to C")
  expect tab.count(css(".crumb-line")) == 0 and figures(tab).size == 2
}

// A band's outline ends with the two corners on the time axis.
test "each band reaches up to the far end of its span" {
  tab = open_tab("/")
  tab.click("Clamp BD")
  for (band, first_cm) in [(".chart .band:not(.odd)", 29.0), (".chart .band.odd", 61.0)] {
    outline = read_line(tab, band, clamped_corner)
    for at in outline[..outline.size - 2] { expect at.y.is_near(first_cm + growth * at.x, 0.05) }
  }
}

test "only a trip that's against the odds is marked so" {
  tab = open_tab("/")
  expect not tab.is_visible("Against the odds")
  tab.click("Clamp BD")
  expect not tab.is_visible("Against the odds")
  tab.click("2. The old paradox")
  expect tab.is_visible("Against the odds")
}

test "the keyboard can find out what a free ride is" {
  tab = open_tab("/")
  tab.press_in(css(".ant-card"), "tab")
  wait(1s)
  expect tab.texts(role(:tooltip)) == ["How far the stretch behind the ant carried it"]
}

// Opens the logbook at a trip of 120 s, whose gap grew from the first to the second. These are all
// in micrometers.
fn open_trip(first: Int, widest: Int, reached: Int = 0) -> BrowserTab {
  samples = [
    Sample { ticks: 0, ant: 0, knots: [first] },
    Sample { ticks: 6000, ant: reached, knots: [reached + widest] },
  ]
  var book = Logbook {}
  book.add("Wide", Trip { name: :pip, stops: [0, 1], samples, ending: :fell_short(500.0) })
  tab = open_tab("/")
  store_logbook(tab, book)
  tab.click("Logbook")
  tab
}

type Gap = Int where 200_000 <= it <= 2_000_000_000

test "a gap of any size is given to the nearest centimeter" (one: Gap, other: Gap) {
  set_time_limit(120s)
  gaps = [min(one, other), max(one, other)]
  shown = figures(open_trip(gaps[0], gaps[1]))
  for i, gap in gaps {
    cm = shown[i].strip_suffix(" cm")?.parse_digits(10)
    expect (shown[i], cm is some(whole) and (10_000 * whole - gap).abs() <= 5000)
      == (shown[i], true)
  }
}

test "the widest figures fit a small phone, each on one line" {
  set_time_limit(120s)
  tab = open_trip(150_000_000, 1_500_000_000, reached: 1_500_000_000)
  tab.resize(320, 640)
  expect figures(tab) == ["15000 cm", "150000 cm", "600 cm", "1494.0 m"]
  expect cut_off(tab, ["html", ".panel", ".figures", ".figures dd"]) == []
  expect tab.bounding_boxes(css(".figures dd")).all(box => box.height < 30.0)
}

test "both gaps are in whole centimeters however wide, and fit the logbook on a small phone" {
  set_time_limit(120s)
  tab = open_workshop("Copy The old paradox")
  tab.type("Winch, cm/s", "100")
  expect figures(tab)[..2] == ["20 cm", "2270 cm"]
  expect outlooks(tab)[0].starts_with("Will fall 22.7 m short.")
  tab.type("Pip's strength", "120")
  tab.type("Pip's start", "30")
  expect figures(tab)[..2] == ["3020 cm", "13815 cm"]

  tab.click("Play this web")
  tab.set_frame_rate(4)
  for pressed in ["Pause at knots", "Fast", "Start the winch"] { tab.click(pressed) }
  wait(51s)
  tab.click("Logbook")
  tab.resize(320, 640)
  expect figures(tab)[..2] == ["3020 cm", "13815 cm"]
  expect cut_off(tab, ["html", ".panel", ".figures", ".figures dd"]) == []
}
