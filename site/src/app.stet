// The page's frame, and its two screens.
import icons { Icon }
import widgets/shortcuts
import widgets/tabs
import widgets/toasts
import widgets/tooltips
import ./help { Shortcut }
import ./level_picker
import ./logbook_screen
import ./play_screen
import ./session

table Screen | title: Str {
  play       | "Play"
  logbook    | "Logbook"
}

var screen = Screen.play
var is_help_open = false
var listener = shortcuts.Listener()

live commands = help.commands.filter(command => @screen == :play or command.id == :help)

fn show(next: Screen) {
  if next != :play { session.pause() }
  @screen = next
}

fn open_help() {
  session.pause()
  @is_help_open = true
}

fn run(shortcut: Shortcut) {
  match shortcut {
    :go_on => session.go_on()
    :fast => session.toggle_fast()
    :rewind => session.rewind()
    :start_over => session.start_over()
    :help => open_help()
  }
}

view Page() {
  <div
    class="page"
    on.keydown={if not event.repeat and @listener.press(event, @commands) is some(id) { run(id) }}
  >
    <header class="masthead">
      <h1>"Ants on Elastic"</h1>
      if @screen == :play { <level_picker.LevelPicker/> }
      <tabs.Tabs
        id="screens"
        class="screens"
        aria-label="Screens"
        items={Screen.all}
        selected={@screen}
        on.select={show(value)}
      >
        view label(tab) { {tab.title} }
      </tabs.Tabs>
      <button
        class="ghost icon"
        aria-label="How to play"
        data-tip="How to play"
        on.click={open_help()}
      >
        <Icon name={icons.circle_help}/>
      </button>
    </header>
    <main>
      <tabs.Panel id="screens">
        match @screen {
          :play => <play_screen.PlayScreen/>
          :logbook => <logbook_screen.LogbookScreen/>
        }
      </tabs.Panel>
    </main>
    if @is_help_open { <help.Help on.close={@is_help_open = false}/> }
    <toasts.ToastList/>
    <tooltips.Tooltips/>
  </div>
}
