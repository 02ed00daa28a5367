// How figures are written on the page.
import ./design { Design }
import ./level { Level }
import ./trip { Trip }
import ./units

pub fn whole_cm(micrometers: Int) -> Text { "{units.in_cm(micrometers).to_fixed(0)} cm" }

pub fn length(micrometers: Int) -> Text {
  cm = units.in_cm(micrometers)
  if cm < 999.5 { whole_cm(micrometers) } else { "{(cm / 100.0).to_fixed(1)} m" }
}

// The centimeters a second that a span grows by, if it takes this share of each pull.
pub fn rate(share: Int) -> Text { "+{units.in_cm(share * units.ticks_per_second).to_fixed(1)}" }

pub fn clock(ticks: Int) -> Text { "{units.in_seconds(ticks).to_fixed(1)} s" }

pub fn exact_clock(ticks: Int) -> Text { "{units.in_seconds(ticks).to_fixed(2)} s" }

// Whether a time is over these whole seconds, but by too little to show in tenths.
pub fn is_a_whisker_over(ticks: Int, seconds: Int) -> Bool {
  limit = seconds * units.ticks_per_second
  ticks > limit and clock(ticks) == clock(limit)
}

// A win that misses par by a whisker mustn't be rounded down to par, so it's given in hundredths.
pub fn winning_time(ticks: Int, played: Level) -> Text {
  par = played.par_seconds else return clock(ticks)
  if is_a_whisker_over(ticks, par) { exact_clock(ticks) } else { clock(ticks) }
}

// How many times its first size a gap has been. One that grew by a little less than half mustn't
// be rounded up to look as if it was against the odds, so it's given in hundredths, rounded down.
pub fn growth(factor: F64) -> Text {
  tenths = factor.to_fixed(1)
  if factor >= 1.5 or tenths != "1.5" { return "×{tenths}" }
  "×{((factor * 100.0).floor() / 100.0).to_fixed(2)}"
}

// A rough time, in a unit that suits it.
pub fn duration(seconds: F64) -> Text {
  (minutes, hours, days) = (seconds / 60.0, seconds / 3600.0, seconds / 86_400.0)
  if minutes < 2.0 { return "{seconds.ceil().to_fixed(0)} s" }
  if hours < 2.0 { return "{minutes.to_fixed(0)} minutes" }
  if days < 2.0 { return "{hours.to_fixed(0)} hours" }
  "{days.to_fixed(0)} days"
}

// A draft may have no title.
pub fn title(typed: Str) -> Text {
  if typed.is_blank() { "Untitled" } else { typed }
}

pub fn summary(laid_out: Design) -> Text {
  knots = laid_out.knots.size.with_noun("knot", "knots")
  spans = laid_out.spans.size.with_noun("span", "spans")
  "{knots}, {spans}, {laid_out.ants.size.with_noun("ant", "ants")}, winch {laid_out.winch} cm/s"
}

// As in "Pip, Moss and Rue".
pub fn listed(names: [Text]) -> Text {
  if names.size < 2 { return names.join("") }
  "{names[..names.size - 1].join(", ")} and {names[names.size - 1]}"
}

pub fn ending(trip: Trip, is_forecast: Bool) -> Text {
  match trip.ending {
    :arrived if is_forecast => "Will arrive after {clock(trip.ticks())}."
    :arrived => "Arrived after {clock(trip.ticks())}."
    :fell_short(seconds) if is_forecast =>
      "Will fall {shortfall(trip)} short. Needs {duration(seconds)}."
    :fell_short(seconds) => "Fell {shortfall(trip)} short. Needed {duration(seconds)}."
    :lost if is_forecast => "The arrows don't lead to its crumb."
    :lost => "The arrows didn't lead to its crumb."
  }
}

// A miss by a whisker mustn't be rounded down to "0 cm".
fn shortfall(trip: Trip) -> Text { length(max(trip.last().gap(), units.per_cm)) }
