// Plain models of typing and of Undo, which are kept apart from the code that they check.
import test_tabs { BrowserTab }
import ./own_web { OwnWeb }
import ./storage_helpers { saved_web }

pub table Field | label: Str {
  title         | "Title"
  par           | "Par, s"
  winch         | "Winch, cm/s"
  x             | "B's x"
  y             | "C's y"
  strength      | "Pip's strength"
  start         | "Pip's start"
}

pub fn Field.text_for(self, made: OwnWeb) -> Text {
  match self {
    :title => made.title
    :par => made.chosen_par.map(it => "{it}") else ""
    :winch => "{made.design.winch}"
    :x => "{made.design.knots[1].x}"
    :y => "{made.design.knots[2].y}"
    :strength => "{made.design.ants[0].strength}"
    :start => "{made.design.ants[0].start}"
  }
}

// The web while a field holds this text, given the web from before the typing began.
pub fn Field.web_with(self, text: Str, before: OwnWeb) -> OwnWeb {
  if self == :title { return before.retitled(text) }
  if self == :par and text == "" { return before.with_par(none) }
  number = text.to_int() else return before
  if self == :par and not (1 <= number <= 150) { return before }
  if (self == :x or self == :y) and number.abs() > 9999 { return before }
  var made = copy before.design
  match self {
    :title | :par => return before.with_par(number)
    :winch => made.winch = number
    :x => made.knots[1].x = number
    :y => made.knots[2].y = number
    :strength => made.ants[0].strength = number
    :start => made.ants[0].start = number
  }

  before.redesigned(made)
}

// A plain model of Undo and Redo: each web that the maker has had, and which they have now.
pub data Past { webs: List<OwnWeb>, at: Int = 0 }

pub fn Past.now(self) -> OwnWeb { @webs[@at] }

pub fn Past.add(edit self, made: OwnWeb) {
  if made == @now() { return }
  @webs = @webs[..@at + 1] + [made]
  @at += 1
}

pub fn Past.go(edit self, steps: Int) { @at = (@at + steps).clamp(0, @webs.size - 1) }

pub fn expect_same(tab: BrowserTab, past: Past) {
  expect saved_web(tab) == past.now()
  expect (tab.is_enabled("Undo"), tab.is_enabled("Redo"))
    == (past.at > 0, past.at < past.webs.size - 1)
  for field in Field.all.filter(it => it != :par or past.now().win is not none) {
    expect (field, tab.value(field.label)) == (field, field.text_for(past.now()))
  }
}
