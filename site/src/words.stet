// How figures are written on the page.
import ./units

pub fn length(cm: F64) -> Text {
  if cm < 999.5 { "{cm.to_fixed(0)} cm" } else { "{(cm / 100.0).to_fixed(1)} m" }
}

pub fn clock(ticks: Int) -> Text { "{units.in_seconds(ticks).to_fixed(1)} s" }
