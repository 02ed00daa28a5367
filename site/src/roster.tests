import test_tabs { css, open_tab, wait }
import ./helpers { clock, figures, outlooks, position }

with test_tabs

// Pip crosses AB in 12.2 s, and BD is then 194 cm. At 30 s it's 432 cm, with 70% of it still ahead.
// With the clamp on BD, AB takes 773 ticks, or 15.46 s, and BD takes 6.4 s.
test "the forecast follows each move" {
  tab = open_tab("/")
  expect outlooks(tab) == ["Will fall 303 cm short. Needs 3 minutes."]
  tab.click("Clamp BD")
  expect outlooks(tab) == ["Will arrive after 21.9 s."]
  tab.click("Turn B, which points to D")
  tab.click("Turn B, which points to C")
  expect outlooks(tab) == ["The arrows don't lead to its crumb."]
}

test "what's forecast comes true, and the ant's strength runs down on the way" {
  tab = open_tab("/")
  tab.set_frame_rate(5)
  expect tab.texts(css(".strength")) == ["30 s left"]
  tab.click("Clamp BD")
  tab.click("Start the winch")
  wait(17s)
  expect tab.texts(css(".strength")) == ["15 s left"]
  tab.click("Carry on")
  wait(8s)
  expect clock(tab) == "21.9 s" and outlooks(tab) == ["Arrived after 21.9 s."]
  expect tab.texts(css(".strength")) == ["Fed"]
}

test "the route on the board follows the arrows" {
  tab = open_tab("/")
  tab.click("Turn A, which points to B")
  knots = ["A", "C", "D"].map(letter => position(tab, css(".knot", text: letter)))
  corners = [position(tab, css(".ant"))] + knots
  expect tab.attribute(css(".route"), "points")
    == corners.map(corner => "{corner.x.to_fixed(2)},{corner.y.to_fixed(2)}").join(" ")
}

test "each ant has its own card, and pressing one shows that ant's trip" {
  tab = open_tab("/")
  tab.click("5. Parting ways")
  expect tab.texts(css(".who")) == ["Pip A to E", "Moss A to F"]
  expect tab.texts(css(".strength")) == ["38 s left", "Leaves in 4 s"]
  expect figures(tab)[0] == "75 cm"

  tab.click(css(".roster li:nth-child(2) button"))
  expect tab.texts(css(".key-ant")) == ["Moss"] and tab.count(css(".crumb-line")) == 0
  expect tab.attribute(css(".route"), "stroke") == "#1d8348"

  tab.click("1. First crumb")
  expect tab.texts(css(".key-ant")) == ["Pip"]
}
