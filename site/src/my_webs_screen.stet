// My webs: those that the player has made or been sent, newest first.
import icons { Icon }
import widgets/dialog
import ./edit_button
import ./link_views
import ./own_web { OwnWeb }
import ./saved
import ./screens
import ./times
import ./words
import ./workshop

pub view MyWebsScreen() {
  live ids = saved.shelf.webs.keys().reversed()

  <div class="my-webs">
    <header>
      <h2>"My webs"</h2>
      <button class="primary" on.click={workshop.open(none)}>
        <Icon name={icons.plus}/>"New web"
      </button>
    </header>
    <ul tabindex="-1" aria-label="My webs">
      for id in @ids {
        if saved.shelf.webs.get(id) is some(kept) { <Card id={id} kept={kept}/> }
      }
    </ul>
    if @ids.is_empty() {
      <p class="empty">
        "You have no webs yet. Make one in the Workshop, or open a friend's link."
      </p>
    }
  </div>
}

action ask_to_delete(id: Int, title: Text) {
  skip if running

  is_sure = await dialog.confirm(
    "Delete “{title}”?",
    detail: "Its par and best time go with it. Its trips stay in the logbook.",
    accept: "Delete",
    is_destructive: true,
  )
  if is_sure { saved.delete_web(id) }
}

view Card(id: Int, kept: OwnWeb) {
  live title = words.title(kept.title)
  live is_playable = kept.is_playable()

  <li class="panel own-web">
    <h3>
      <span class="own-title">{@title}</span>
      if not @is_playable { <span class="badge warning">"Draft"</span> }
      if kept.is_received { <span class="badge">"From a link"</span> }
    </h3>
    <p class="summary">{words.summary(kept.design)}</p>
    <times.OwnTimes shown={kept}/>
    <div class="row">
      <button
        aria-label="Play {@title}"
        disabled={not @is_playable}
        on.click={screens.play_own_web(id)}
      >
        <Icon name={icons.play}/>
        "Play"
      </button>
      <edit_button.EditButton id={id} kept={kept}/>
      <link_views.CopyButton shared={kept}/>
      <button
        class="ghost icon end"
        aria-label="Delete {@title}"
        on.click={ask_to_delete(id, @title)}
      >
        <Icon name={icons.trash_2}/>
      </button>
    </div>
  </li>
}
