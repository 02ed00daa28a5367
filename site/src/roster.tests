import test_tabs { becomes_true, css, open_tab, wait }
import ./helpers { clock, figures, knot_at, outlooks, position }
import ./point

with test_tabs

// Pip crosses AB in 12.2 s, and BD is then 194 cm. At 30 s it's 432 cm, with 70% of it still ahead.
// With the clamp on BD, AB takes 773 ticks, or 15.46 s, and BD takes 6.4 s.
test "the forecast follows each move" {
  tab = open_tab("/")
  expect outlooks(tab) == ["Will fall 303 cm short. Needs 3 minutes."]
  tab.click("Clamp BD")
  expect outlooks(tab) == ["Will arrive after 21.9 s."]
  tab.click("Turn B, which points to D")
  tab.click("Turn B, which points to C")
  expect outlooks(tab) == ["The arrows don't lead to its crumb."]
}

test "what's forecast comes true, and the ant's strength runs down on the way" {
  tab = open_tab("/")
  tab.set_frame_rate(5)
  expect tab.texts(css(".strength")) == ["30 s left"]
  tab.click("Clamp BD")
  tab.click("Start the winch")
  wait(17s)
  expect tab.texts(css(".strength")) == ["15 s left"]
  tab.click("Carry on")
  wait(8s)
  expect clock(tab) == "21.9 s" and outlooks(tab) == ["Arrived after 21.9 s."]
  expect tab.texts(css(".strength")) == ["Fed"]
}

test "the route on the board follows the arrows" {
  tab = open_tab("/")
  tab.click("Turn A, which points to B")
  knots = ["A", "C", "D"].map(letter => knot_at(tab, letter))
  corners = [position(tab, css(".ant"))] + knots
  expect tab.attribute(css(".route"), "points") == point.listed(corners)
}

test "each ant has its own card, and pressing one shows that ant's trip" {
  tab = open_tab("/")
  tab.click("5. Parting ways")
  expect tab.texts(css(".who")) == ["Pip A to E", "Moss A to F"]
  expect tab.texts(css(".strength")) == ["38 s left", "Leaves in 4 s"]
  expect figures(tab)[0] == "75 cm"

  tab.click(css(".roster li:nth-child(2) button"))
  expect tab.texts(css(".key-ant")) == ["Moss"] and tab.count(css(".crumb-line")) == 0
  expect tab.attribute(css(".route"), "stroke") == "#1d8348"

  tab.click("1. First crumb")
  expect tab.texts(css(".key-ant")) == ["Pip"]
}

test "the route leaves out the knots that the ant has passed" {
  tab = open_tab("/")
  tab.set_frame_rate(5)
  tab.click("Start the winch")
  wait(3s)
  corners = [position(tab, css(".ant")), knot_at(tab, "B"), knot_at(tab, "D")]
  expect tab.attribute(css(".route"), "points") == point.listed(corners)
}

// Pip gets to B after 4.4 s, which is 0.4 s after Moss has left.
test "an ant that leaves late has its strength and its chart counted from then" {
  tab = open_tab("/")
  tab.set_frame_rate(5)
  tab.click("5. Parting ways")
  tab.click(css(".roster li:nth-child(2) button"))
  tab.click("Start the winch")
  wait(5s)
  expect clock(tab) == "4.0 s" and tab.texts(css(".strength")) == ["34 s left", "38 s left"]
  expect (tab.attribute(css(".roster li:nth-child(2) .meter span"), "style") else "").contains(
    "100"
  )
  expect tab.attribute(css(".tip"), "cx") == "38"

  tab.click("Carry on")
  wait(1s)
  expect clock(tab) == "4.4 s" and tab.texts(css(".strength")) == ["34 s left", "38 s left"]
}

test "going back a knot takes the forecast back too" {
  tab = open_tab("/")
  tab.set_frame_rate(5)
  before = outlooks(tab)
  tab.click("Start the winch")
  wait(1s)
  tab.click("Clamp BD")
  expect outlooks(tab) != before
  tab.click("Back a knot")
  expect outlooks(tab) == before
}

// AB takes the whole pull, so Pip needs 13 s for that and 6 s for BC. Moss walks on until 17 s.
test "a move that's made just as an ant gives up doesn't change how its trip ended" {
  tab = open_tab("/")
  tab.set_frame_rate(5)
  tab.click("6. One must give")
  tab.click("Clamp BE")
  tab.click("Pause at knots")
  tab.click("Start the winch")
  expect becomes_true(20s, () => clock(tab) == "16.0 s")
  tab.click("Pause")
  ended = outlooks(tab)[0]
  expect clock(tab) == "16.0 s" and ended == "Fell 14 cm short. Needed 19 s."

  tab.click("Clamp AB")
  expect outlooks(tab)[0] == ended
}
