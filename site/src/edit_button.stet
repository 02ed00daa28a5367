// The button that opens one of My webs in the workshop, from its card or its game.
import icons { Icon }
import ./own_web { OwnWeb }
import ./words
import ./workshop

pub view EditButton(id: Int, kept: OwnWeb) {
  live title = words.title(kept.title)

  <button
    class="ghost"
    aria-label={if kept.is_received { "Edit a copy of {@title}" } else { "Edit {@title}" }}
    on.click={workshop.edit_web(id, kept)}
  >
    <Icon name={icons.pencil}/>
    if kept.is_received { "Edit a copy" } else { "Edit" }
  </button>
}
