// The workshop's fields and buttons, which can make every edit.
import icons { Icon }
import widgets/toasts
import ./ant { Name }
import ./complaints
import ./design { AntPlan, Coordinate, Design, Knot, letter }
import ./limits { Par }
import ./own_web { OwnWeb }
import ./sharing { Stiffness }
import ./sheet
import ./units
import ./words
import ./workshop { Input }

pub view Heading(made: OwnWeb) {
  <header class="panel heading">
    <label>
      "Title"
      <input
        autocomplete="off"
        aria-invalid={not limits.is_title(made.title)}
        value={made.title}
        on.input={workshop.type_title(value)}
      />
    </label>
    <label>
      "Winch, cm/s"
      <NumberField
        field={:winch}
        min="1"
        max={limits.fastest_winch}
        number={made.design.winch}
        on.number={workshop.type_in(:winch, :set_winch(value))}
      />
    </label>
    if made.win is not none { <ParField made={made}/> }
  </header>
}

// It's a text field, since a number field gives the same value for nonsense as for a blank.
view ParField(made: OwnWeb) {
  var typed: Text? = none
  var par_after_typing: Par? = none

  live chosen = made.chosen_par

  // The reason for refusing text stays after the field is left, though the text doesn't.
  live complaint = if @typed is some(text) { complaints.about_typed_par(text) } else { none }

  task forget_when_changed_elsewhere {
    restart on @chosen

    if @chosen != @par_after_typing { @typed = none }
  }

  fn type_par(text: Str) {
    if complaints.about_typed_par(text) is none {
      workshop.type_par(limits.parse_par(text))
    } else {
      workshop.refuse_text_in(:par)
    }

    @typed = text
    @par_after_typing = workshop.web?.chosen_par
  }

  <div class="par">
    <label>
      "Par, s"
      <input
        inputmode="numeric"
        autocomplete="off"
        aria-invalid={workshop.refused_in == :par and @typed is not none}
        aria-describedby="par-note"
        value={
          if workshop.typing_in == :par and @typed is some(text) {
            text
          } else {
            @chosen.map(it => "{it}") else ""
          }
        }
        on.input={type_par(value)}
        on.keydown.enter={workshop.finish_typing()}
      />
    </label>
    <p id="par-note" class="par-note" class.refused={@complaint is not none} aria-live="polite">
      if @complaint is some(reason) {
        {reason}
      } else if made.show_me_misses_par() and made.win is some(won) {
        {complaints.about_missed_par(won)}
      } else {
        "Choose whole seconds from 1 to {limits.longest_par}, or leave it empty."
      }
    </p>
  </div>
}

pub view Knots(draft: Design) {
  fn add() {
    (x, y) = sheet.free_spot(draft)
    workshop.make(:add_knot(x, y))
  }

  <section class="panel knots" aria-label="Knots" tabindex="-1">
    <h3>"Knots" <small>"Drag them on the board, or type their places."</small></h3>
    <div class="captions" aria-hidden="true">
      <span></span><span>"x, cm"</span><span>"y, cm"</span><span>"Points to"</span>
    </div>
    for number, knot in draft.knots key number {
      <KnotRow draft={draft} number={number} knot={knot}/>
    }
    <footer>
      <button disabled={draft.knots.size == design.letter_count} on.click={add()}>
        <Icon name={icons.plus}/>
        "Add a knot"
      </button>
    </footer>
  </section>
}

view KnotRow(draft: Design, number: Int, knot: Knot) {
  live name = letter(number)

  fn type_place(field: Input, x: Int, y: Int) {
    if Coordinate.of(x) is some(across) and Coordinate.of(y) is some(down) {
      workshop.type_in(field, :move_knot(number, across, down))
    } else {
      workshop.refuse_text_in(field)
      toasts.show("A place must be from -{design.farthest} to {design.farthest} cm.")
    }
  }

  <div class="part">
    <strong>{@name}</strong>
    <NumberField
      field={:x(number)}
      aria-label="{@name}'s x"
      number={knot.x}
      on.number={type_place(:x(number), value, knot.y)}
    />
    <NumberField
      field={:y(number)}
      aria-label="{@name}'s y"
      number={knot.y}
      on.number={type_place(:y(number), knot.x, value)}
    />
    if knot.arrow is some(exit) {
      <select
        aria-label="{@name} points to"
        value={exit}
        on.change={workshop.make(:point_arrow(number, value))}
      >
        for span, plan in draft.spans key span {
          if plan.touches(number) {
            <option value={span}>
              {letter(if plan.from == number { plan.to } else { plan.from })}
            </option>
          }
        }
      </select>
    } else {
      <span class="muted">"No spans"</span>
    }
    <Remove label="Remove {@name}" on.click={workshop.make(:remove_knot(number))}/>
  </div>
}

pub view Spans(draft: Design) {
  live growths = draft.growths()

  <section class="panel spans" aria-label="Spans" tabindex="-1">
    <h3>"Spans"</h3>
    <div class="captions" aria-hidden="true">
      <span></span><span>"Rubber"</span><span>"Clamp"</span>
    </div>
    for span, plan in draft.spans key span {
      name = plan.name()
      <div class="part">
        <span class="measure">
          <strong>{name}</strong>
          " {words.length(draft.cm(plan) * units.per_cm)}"
          if @growths[span] is some(share) { <span class="growth">" {words.rate(share)}/s"</span> }
        </span>
        <select
          aria-label="{name}'s rubber"
          value={plan.stiffness}
          on.change={workshop.make(:set_rubber(span, value))}
        >
          for kind in Stiffness.all { <option value={kind.name}>{kind.name}</option> }
        </select>
        <input
          type="checkbox"
          aria-label="Clamp on {name}"
          checked={draft.clamps.has(span)}
          on.change={workshop.make(:set_clamp(span, checked))}
        />
        <button class="ghost icon" aria-label="Cut {name}" on.click={workshop.make(:cut(span))}>
          <Icon name={icons.scissors}/>
        </button>
      </div>
    }
    if draft.knots.size >= 2 { <Join key={draft.knots.size} draft={draft}/> }
  </section>
}

// This starts with the newest two knots, which are the likeliest to need a span.
view Join(draft: Design) {
  var from: Int? = draft.knots.size - 2
  var to: Int? = draft.knots.size - 1

  live is_joined =
    @from is some(one) and @to is some(other) and draft.spans.any(it => it.joins(one, other))

  fn join() {
    if @from is some(one) and @to is some(other) {
      workshop.make(:join(min(one, other), max(one, other)))
    }
  }

  <footer>
    <KnotChoice
      label="Join from"
      count={draft.knots.size}
      chosen={@from}
      on.choose={@from = value}
    />
    "to"
    <KnotChoice label="Join to" count={draft.knots.size} chosen={@to} on.choose={@to = value}/>
    <button disabled={@from == @to or @is_joined} on.click={join()}>
      <Icon name={icons.plus}/>
      "Join"
    </button>
    if @is_joined { <small class="muted">"They're joined."</small> }
  </footer>
}

pub view Ants(draft: Design) {
  live spare_name = Name.all.first_where(name => not draft.ants.any(it => it.name == name))

  <section class="panel ants" aria-label="Errands" tabindex="-1">
    <h3>"Ants"</h3>
    <div class="captions" aria-hidden="true">
      <span></span>
      <span>"Nest"</span>
      <span>"Crumb"</span>
      <span>"Strength, s"</span>
      <span>"Start, s"</span>
    </div>
    for which, plan in draft.ants key plan.name {
      <AntRow which={which} plan={plan} knot_count={draft.knots.size}/>
    }
    <footer>
      <button
        disabled={@spare_name is none}
        on.click={if @spare_name is some(name) { workshop.make(:add_ant(name)) }}
      >
        <Icon name={icons.plus}/>
        "Add an ant"
      </button>
    </footer>
  </section>
}

view AntRow(which: Int, plan: AntPlan, knot_count: Int) {
  live name = plan.name.label

  <div class="part">
    <strong class="name" style.--ant={plan.name.color}>{@name}</strong>
    <KnotChoice
      label="{@name}'s nest"
      count={knot_count}
      chosen={plan.nest}
      on.choose={workshop.make(:change_ant(which, AntPlan { ..plan, nest: value }))}
    />
    <KnotChoice
      label="{@name}'s crumb"
      count={knot_count}
      chosen={plan.crumb}
      on.choose={workshop.make(:change_ant(which, AntPlan { ..plan, crumb: value }))}
    />
    <NumberField
      field={:strength(plan.name)}
      aria-label="{@name}'s strength"
      min="1"
      max={limits.most_strength}
      number={plan.strength}
      on.number={workshop.type_in(
        :strength(plan.name),
        :change_ant(which, AntPlan { ..plan, strength: value }),
      )}
    />
    <NumberField
      field={:start(plan.name)}
      aria-label="{@name}'s start"
      min="0"
      max={limits.latest_start}
      number={plan.start}
      on.number={workshop.type_in(
        :start(plan.name),
        :change_ant(which, AntPlan { ..plan, start: value }),
      )}
    />
    <Remove label="Remove {@name}" on.click={workshop.make(:remove_ant(which))}/>
  </div>
}

// Sends each whole number as it's typed, and refuses any other text.
view NumberField(field: Input, number: Int, on.number: Int, ...input) {
  var typed: Int? = number

  // Refused text stays until the typing ends, though the number has gone back.
  task follow {
    run while workshop.refused_in != field
    restart on number

    @typed = number
  }

  <input
    ...
    type="number"
    value={edit @typed}
    on.input={if @typed is some(whole) { on.number(whole) } else { workshop.refuse_text_in(field) }}
  />
}

view KnotChoice(label: Str, count: Int, chosen: Int?, on.choose: Int?) {
  <select
    aria-label={label}
    aria-invalid={chosen is none}
    value={chosen}
    on.change={on.choose(value)}
  >
    if chosen is none { <option value="">"–"</option> }
    for knot in 0..count { <option value={knot}>{letter(knot)}</option> }
  </select>
}

view Remove(label: Str, ...button) {
  <button ... class="ghost icon" aria-label={label}><Icon name={icons.x}/></button>
}
