// How to play, and the keys.
import widgets/dialog
import widgets/shortcuts { Command }
import ./ant
import ./undo_keys

pub type Shortcut = go_on | fast | rewind | start_over | help

pub const game_commands: List<Command<Shortcut>> = [
  Command { id: :go_on, label: "Start, pause or carry on", keys: "p" },
  Command { id: :fast, label: "Fast, or back to normal", keys: "f" },
  Command { id: :rewind, label: "Back a knot", keys: "b" },
  Command { id: :start_over, label: "Start over", keys: "r" },
]

// These work on every screen.
pub const page_commands: List<Command<Shortcut>> = [
  Command { id: :help, label: "How to play", keys: "?" },
]

// The sheet needs one type of id for all its rows.
fn as_rows<T>(commands: [Command<T>]) -> List<Command<Text>> {
  commands.map(it => Command { id: it.label, label: it.label, keys: it.keys })
}

const sheet_rows = as_rows(game_commands) + as_rows(undo_keys.commands) + as_rows(page_commands)

pub view Help(on.close) {
  <dialog.Dialog
    class="help"
    aria-label="How to play"
    on.close={on.close()}
    on.keydown={undo_keys.hear_key(event)}
  >
    <h2 tabindex="-1" autofocus>"How to play"</h2>
    <p>
      "Get every ant to the crumb of its own color before its strength runs out. "
      "Ants walk at {ant.cm_per_second} cm a second, and the winch pulls far faster than that."
    </p>
    <ul>
      <li>
        <strong>"Press a span to clamp it,"</strong>
        " or drag a clamp there. A clamped span keeps its length, and the free ones share the "
        "whole pull. You never get more clamps, and one span always stays free."
      </li>
      <li>
        <strong>"Press a knot to turn its arrow."</strong>
        " Every ant leaves a knot by its arrow, even back the way it came."
      </li>
      <li>
        <strong>"Take your time."</strong>
        " You can move during a pause, and the chart shows at once what will come of it."
      </li>
    </ul>
    <h3>"Why an ant can catch a crumb that outruns it"</h3>
    <p>
      "Stretching carries the ant along with the rubber under its feet, so the fraction of the "
      "span that it has covered never falls. Each step adds a little to that fraction. The more "
      "of the rope is behind the ant, the more of the growth is behind it too, and in the end "
      "the gap starts to close."
    </p>
    <h3>"A web of your own"</h3>
    <p>
      "Make one in the Workshop, and My webs keeps it. Once you've won it, it has a par, which you "
      "can change, and Copy link gives you a link for a friend."
    </p>
    <h3>"Keys"</h3>
    <shortcuts.Sheet commands={sheet_rows}/>
    <footer><button class="primary" on.click={on.close()}>"Got it"</button></footer>
  </dialog.Dialog>
}
