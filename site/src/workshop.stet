// The web that's open in the workshop. Each edit is saved at once, and can be undone.
import extra/undo { History }
import ./ant { Name }
import ./design { Design }
import ./edits { Edit }
import ./limits { Par }
import ./own_web { OwnWeb }
import ./saved
import ./screens

// All that an edit sets. A web's win may change without one, in another tab.
data Choices { title: Text, design: Design, chosen_par: Par? }

fn choices(made: OwnWeb) -> Choices {
  Choices { title: made.title, design: made.design, chosen_par: made.chosen_par }
}

// The steps only lead back from the web as this tab left it, and not from another tab's edit.
data Trail { steps: History<OwnWeb>, left: Choices }

// What takes the maker's keys: a field, or a knot on the board, which the arrow keys move.
pub type Input =
  | title
  | par
  | winch
  | x(knot: Int)
  | y(knot: Int)
  | strength(Name)
  | start(Name)
  | handle(knot: Int)

// All that's typed in one input until the focus leaves it is one edit. `before` is the web as it
// was before the first key, and `is_refused` is about the text that the last key left.
data Typing { input: Input, before: OwnWeb, is_refused: Bool }

pub var open_id: Int? = none
var trails = Map<Int, Trail>()
var typing: Typing? = none

pub live web = if @open_id is some(id) { saved.shelf.webs.get(id) } else { none }

live has_trail = @open_id is some(id)
  and @web is some(now)
  and @trails.get(id) is some(trail)
  and trail.left == choices(now)

live has_typed =
  @typing is some(typed) and @web is some(now) and choices(typed.before) != choices(now)

live steps = if @has_trail and @open_id is some(id) { @trails.get(id)?.steps } else { none }

pub live can_undo = @has_typed or (@steps?.can_undo() else false)
pub live can_redo = not @has_typed and (@steps?.can_redo() else false)

pub live typing_in = @typing?.input
pub live refused_in = if @typing?.is_refused == true { @typing_in } else { none }

// With none, the workshop offers the webs to start from.
pub fn open(id: Int?) {
  finish_typing()
  @open_id = id
  screens.go_to(:workshop)
}

pub fn start_from_a_rope() { open(saved.add_web(OwnWeb("My web", edits.single_rope))) }

pub fn start_from_a_copy(title: Str, original: Design) {
  marked = "Copy of {title}"
  fits = marked.char_count() <= limits.longest_title
  open(saved.add_web(OwnWeb(if fits { marked } else { title }, original)))
}

// A web that came by a link stays as it was sent.
pub fn edit_web(id: Int, kept: OwnWeb) {
  if kept.is_received { start_from_a_copy(kept.title, kept.design) } else { open(id) }
}

fn edited(before: OwnWeb, change: Edit) -> OwnWeb {
  before.redesigned(edits.edited(before.design, change))
}

// An edit that's whole at once, such as a press or a drag.
pub fn make(change: Edit) {
  finish_typing()
  before = copy @web else return
  after = edited(before, change)
  save(after)
  if choices(after) != choices(before) { add_undo_step(before) }
}

pub fn type_in(input: Input, change: Edit) { apply_key(input, before => edited(before, change)) }

pub fn type_title(title: Str) { apply_key(:title, before => before.retitled(title)) }

pub fn type_par(par: Par?) { apply_key(:par, before => before.with_par(par)) }

// The keys on the way to text that doesn't count weren't meant either, so the web goes back to how
// it was before the typing began.
pub fn refuse_text_in(input: Input) { apply_key(input, before => before, is_refused: true) }

// Each key starts again from the web as it was before the first, so that typing a number back as it
// was doesn't cost the web its par.
fn apply_key(input: Input, change: fn(OwnWeb) -> OwnWeb, is_refused: Bool = false) {
  if not is_editing_in(input) { finish_typing() }
  now = @web else return
  before = copy (@typing?.before else now)
  @typing = Typing { input, before, is_refused }
  save(change(before))
}

// Whether a key here belongs to the edit that's under way. Another tab's edit ends that. Typing
// that has changed nothing starts afresh too, so that it can't lose a win from another tab.
fn is_editing_in(input: Input) -> Bool { @typing_in == input and @has_typed and @has_trail }

pub fn finish_typing() {
  if @has_typed and @typing is some(typed) { add_undo_step(typed.before) }
  @typing = none
}

fn add_undo_step(before: OwnWeb) {
  id = @open_id else return
  if edit @trails.get(id) is some(trail) { trail.steps.record(before) }
}

pub fn undo_edit() { retrace(is_undo: true) }

pub fn redo_edit() {
  if @can_redo { retrace(is_undo: false) }
}

fn retrace(is_undo: Bool) {
  finish_typing()
  if not @has_trail { return }
  id = @open_id else return
  var version = copy @web else return
  if edit @trails.get(id) is some(trail) {
    if is_undo { trail.steps.undo(edit version) } else { trail.steps.redo(edit version) }
  }

  save(version)
}

// The web gets a new trail if another tab has edited it since this one did.
fn save(version: OwnWeb) {
  id = @open_id else return
  if not @has_trail { _ = @trails.swap_remove(id) }
  left = choices(version)
  edit trail = @trails.get_or_insert(id, Trail { steps: History.new(max_steps: 1 << 40), left })
  trail.left = left
  saved.revise_web(id, version)
}
