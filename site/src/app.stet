// The page's frame, and its two screens.
import widgets/tabs
import widgets/toasts
import widgets/tooltips
import ./level_picker
import ./logbook_screen
import ./play_screen
import ./session

table Screen | title: Str {
  play       | "Play"
  logbook    | "Logbook"
}

var screen = Screen.play

fn show(next: Screen) {
  if next != :play { session.pause() }
  @screen = next
}

view Page() {
  <div class="page">
    <header class="masthead">
      <h1>"Ants on Elastic"</h1>
      if @screen == :play { <level_picker.LevelPicker/> }
      <tabs.Tabs
        id="screens"
        class="screens"
        aria-label="Screens"
        items={Screen.all}
        selected={@screen}
        on.select={show(value)}
      >
        view label(tab) { {tab.title} }
      </tabs.Tabs>
    </header>
    <main>
      <tabs.Panel id="screens">
        match @screen {
          :play => <play_screen.PlayScreen/>
          :logbook => <logbook_screen.LogbookScreen/>
        }
      </tabs.Panel>
    </main>
    <toasts.ToastList/>
    <tooltips.Tooltips/>
  </div>
}
