// Which screen is showing.
import ./session

pub table Screen | title: Str {
  play           | "Play"
  workshop       | "Workshop"
  my_webs        | "My webs"
  logbook        | "Logbook"
}

pub var current = Screen.play

pub fn show(next: Screen) {
  if next != :play { session.pause() }
  @current = next
}

// For a button that may be far down the page.
pub fn go_to(next: Screen) {
  show(next)
  Window.scroll_into_view("masthead")
}

pub fn play_own_web(id: Int) {
  session.open_own_web(id)
  go_to(:play)
}
