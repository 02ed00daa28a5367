// The page's frame, and its screens.
import icons { Icon }
import widgets/dialog
import widgets/shortcuts
import widgets/tabs
import widgets/toasts
import widgets/tooltips
import ./help { Shortcut }
import ./level_picker
import ./link
import ./link_views
import ./logbook_screen
import ./my_webs_screen
import ./play_screen
import ./saved
import ./screens { Screen }
import ./session
import ./undo_keys
import ./workshop_screen

// Whatever is pressed, a web is only deleted after a yes, and only received from a link that
// opened.
claim before saved.delete_web(_) { dialog.confirm returned true }
claim before saved.receive_web(sent) { link.read returned sent }

var is_help_open = false
var listener = shortcuts.Listener()

live commands = if screens.current == :play {
  help.game_commands + help.page_commands
} else {
  help.page_commands
}

fn open_help() {
  session.pause()
  @is_help_open = true
}

fn run(shortcut: Shortcut) {
  match shortcut {
    :go_on => session.go_on()
    :fast => session.toggle_fast()
    :rewind => session.rewind()
    :start_over => session.start_over()
    :help => open_help()
  }
}

view Page() {
  <div
    class="page"
    on.keydown={
      undo_keys.hear_key(event)
      if not event.repeat and @listener.press(event, @commands) is some(id) { run(id) }
    }
  >
    <header class="masthead" id="masthead">
      <h1>"Ants on Elastic"</h1>
      if screens.current == :play { <level_picker.LevelPicker/> }
      <tabs.Tabs
        id="screens"
        class="screens"
        aria-label="Screens"
        items={Screen.all}
        selected={screens.current}
        on.select={screens.show(value)}
      >
        view label(tab) { {tab.title} }
      </tabs.Tabs>
      <button
        class="ghost icon"
        aria-label="How to play"
        data-tip="How to play"
        on.click={open_help()}
      >
        <Icon name={icons.circle_help}/>
      </button>
    </header>
    <link_views.Notices/>
    <main>
      <tabs.Panel id="screens">
        match screens.current {
          :play => <play_screen.PlayScreen/>
          :workshop => <workshop_screen.WorkshopScreen/>
          :my_webs => <my_webs_screen.MyWebsScreen/>
          :logbook => <logbook_screen.LogbookScreen/>
        }
      </tabs.Panel>
    </main>
    if @is_help_open { <help.Help on.close={@is_help_open = false}/> }
    <dialog.ConfirmDialog/>
    <toasts.ToastList/>
    <tooltips.Tooltips/>
  </div>
}
