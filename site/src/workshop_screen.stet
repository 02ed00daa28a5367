// The screen on which a web is made.
import icons { Icon }
import ./complaints
import ./design { Design }
import ./draft_board
import ./levels
import ./limits
import ./link_views
import ./own_web { OwnWeb }
import ./roster
import ./saved
import ./screens
import ./timeline { Timeline }
import ./times
import ./trip { Trip }
import ./undo_keys
import ./words
import ./workshop
import ./workshop_fields

pub view WorkshopScreen() {
  if workshop.open_id is some(id) and workshop.web is some(made) {
    <Bench key={id} id={id} made={made}/>
  } else {
    <Starters/>
  }
}

view Starters() {
  live own = saved.shelf.webs.values().reversed()

  <div class="starters">
    <h2>"Make a web"</h2>
    <p>"Lay out knots and spans, win your web, choose its par, and send it to a friend."</p>
    <button class="primary" on.click={workshop.start_from_a_rope()}>
      <Icon name={icons.plus}/>
      "Start from a single rope"
    </button>
    <h3>"Or start from a copy"</h3>
    <div class="originals">
      for level in levels.all key level.id {
        <Original title={level.title} laid_out={level.design}/>
      }
      for i, kept in @own key i {
        <Original title={words.title(kept.title)} laid_out={kept.design}/>
      }
    </div>
  </div>
}

view Original(title: Str, laid_out: Design) {
  <button
    class="plain panel original"
    aria-label="Copy {title}"
    on.click={workshop.start_from_a_copy(title, laid_out)}
  >
    <strong class="own-title">{title}</strong>
    <small>{words.summary(laid_out)}</small>
  </button>
}

view Bench(id: Int, made: OwnWeb) {
  var dragged: Design? = none

  live draft = made.design

  // The forecast takes too long to follow a drag, so it waits until the knot is let go.
  live shown = @dragged else @draft

  // A field that was taken off the page while it had the focus never heard the focus leave.
  task start_afresh { workshop.finish_typing() }

  <div
    class="bench"
    on.focusout={workshop.finish_typing()}
    on.beforeinput={undo_keys.hear_input(event)}
  >
    <section class="stage" aria-label="The draft">
      <draft_board.DraftBoard draft={@draft} preview={edit @dragged}/>
      <Tools id={id} made={made}/>
    </section>
    <div class="aside">
      <workshop_fields.Heading made={made}/>
      <Forecast draft={@draft}/>
    </div>
    <div class="parts">
      <Faults title={made.title} draft={@shown}/>
      <workshop_fields.Ants draft={@draft}/>
      <div class="pair">
        <workshop_fields.Knots draft={@shown}/>
        <workshop_fields.Spans draft={@shown}/>
      </div>
    </div>
  </div>
}

view Tools(id: Int, made: OwnWeb) {
  <div class="tools">
    <button class="primary" disabled={not made.is_playable()} on.click={screens.play_own_web(id)}>
      <Icon name={icons.play}/>
      "Play this web"
    </button>
    <button class="ghost" disabled={not workshop.can_undo} on.click={workshop.undo_edit()}>
      <Icon name={icons.undo_2}/>
      "Undo"
    </button>
    <button class="ghost" disabled={not workshop.can_redo} on.click={workshop.redo_edit()}>
      <Icon name={icons.redo_2}/>
      "Redo"
    </button>
    <button class="ghost" on.click={workshop.open(none)}>
      <Icon name={icons.plus}/>
      "New web"
    </button>
    <link_views.CopyButton shared={made}/>
    <div class="standing"><times.OwnTimes shown={made}/></div>
  </div>
}

view Faults(title: Str, draft: Design) {
  live faults = complaints.all(title, draft)

  <div class="panel verdict" class.draft={not @faults.is_empty()} role="status">
    if @faults.is_empty() {
      <p>"Ready to play."</p>
    } else {
      <p>"This is a draft, and can't be played yet."</p>
      <ul class="faults">
        for i, fault in @faults key i { <li>{fault}</li> }
      </ul>
    }
  </div>
}

// The cards and the chart, for the web left alone.
view Forecast(draft: Design) {
  var chosen = 0

  live left_alone: Timeline? = if limits.design_faults(draft).is_empty() {
    Timeline(draft.start())
  } else {
    none
  }

  live trips = if @left_alone is some(coming) {
    List.filled_by(coming.now.ants.size, which => Trip(coming.frames, which))
  } else {
    []
  }

  live followed = if @chosen < @trips.size { @chosen } else { 0 }

  <section class="outlooks" aria-label="The ants">
    if @left_alone?.now is some(start) {
      <roster.Roster now={start} trips={@trips} followed={@followed} on.follow={@chosen = value}/>
      <roster.FollowedTrip now={start} trips={@trips} followed={@followed}/>
    } else {
      <p class="panel muted">"The forecast will be here once the web can be played."</p>
    }
  </section>
}
