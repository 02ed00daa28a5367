import test_tabs { BrowserTab, css, open_tab }
import ./helpers { cut_off, faults_in_any_window, fit_across, play_out }

with test_tabs

// Any of these elements that lie on top of each other.
fn overlaps(tab: BrowserTab, target: Str) -> List<Text> {
  boxes = tab.bounding_boxes(css(target))
  var found = List<Text>()
  for i, box in boxes {
    if boxes[..i].any(other => other.overlaps(box)) {
      found.push("number {i} of {target} overlaps")
    }
  }

  found
}

fn faults(tab: BrowserTab) -> List<Text> {
  var found = cut_off(tab, [
    "html", ".masthead", ".stage", ".growth-list li", ".controls > *", ".ant-card", ".panel",
  ])
  for target in [".masthead > *", ".level", ".play > *", ".controls > *", ".ant-card, .panel"] {
    found.append(overlaps(tab, target))
  }

  pieces = tab.bounding_boxes(css(".knot, .clamp, .crumb, .ant, .tag, .clock"))
  if not fit_across(pieces, tab.bounding_box(css(".board"))) {
    found.push("a piece is off the board")
  }

  found
}

test "the fullest web, its controls and its cards fit any window, at the start and at the end" {
  set_time_limit(120s)
  tab = open_tab("/")
  tab.click("8. The orb web")
  expect faults_in_any_window(tab, _ => faults(tab)) == []
  play_out(tab)
  expect faults_in_any_window(tab, _ => faults(tab)) == []
}

test "on a laptop, the board, its controls and the chart are in sight without scrolling" {
  set_time_limit(120s)
  (width, height) = each((1024, 768), (1280, 800), (1920, 1080))
  tab = open_tab("/")
  tab.resize(width, height)
  tab.click("8. The orb web")
  for box in tab.bounding_boxes(css(".board, .controls, .ant-card, .chart svg")) {
    expect box.y >= 0.0 and box.y + box.height <= F64(height)
  }
}

test "the help fits across any window" {
  set_time_limit(120s)
  tab = open_tab("/")
  tab.click("How to play")
  expect faults_in_any_window(tab, width => {
    var found = cut_off(tab, [".help"])
    box = tab.bounding_box(css(".help"))
    if box.x < 0.0 or box.x + box.width > F64(width) { found.push("the help is off the screen") }
    found
  }) == []
}
