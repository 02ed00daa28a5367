// The chart of one trip. Each span of the route is a band, which thickens as the span stretches,
// and the ant's line has to climb through them all to reach the crumb.
import ./design
import ./plot { Plot }
import ./point { Point }
import ./trip { Trip }
import ./units
import ./words

const width = 360.0
const height = 216.0
const top_left = Point { x: 38.0, y: 20.0 }
const bottom_right = Point { x: 340.0, y: 194.0 }

// Knots that are closer than this to the one before have no room for their letters.
const letter_height = 10.0

// `walked` is how many ticks of the trip have happened. The rest is drawn as a forecast.
pub view Chart(trip: Trip, walked: Int) {
  live scales = Plot(trip, top_left, bottom_right)
  live whole_curve = @scales.curve(trip.samples, sample => sample.ant)
  live so_far = @scales.walked_by(trip, walked)
  live on_foot = [@scales.at(0, 0), @scales.at(trip.ticks(), trip.walked())]

  <figure class="chart" style.--ant={trip.name.color}>
    <svg
      viewBox="0 0 {width} {height}"
      role="img"
      aria-label="A chart of how far {trip.name.label} and the crumb are from the nest"
    >
      <Bands trip={trip} scales={@scales}/>
      <Axes scales={@scales}/>
      if trip.ending != :lost { <CrumbLine trip={trip} scales={@scales}/> }
      <polyline class="on-foot" points={point.listed(@on_foot)}/>
      <polyline class="forecast" points={point.listed(@whole_curve)}/>
      <polyline class="so-far" points={point.listed(@so_far)}/>
      if @so_far.last() is some(tip) { <circle class="tip" cx={tip.x} cy={tip.y} r="4.5"/> }
    </svg>
    <figcaption>
      <span class="key-ant">{trip.name.label}</span>
      if trip.ending != :lost { <span class="key-crumb">"The crumb"</span> }
      <span class="key-foot">"On legs alone"</span>
    </figcaption>
    <Figures trip={trip}/>
  </figure>
}

// Just the shape of a trip, small enough for a row of a table.
pub view Thumbnail(trip: Trip) {
  live scales = Plot(trip, Point { x: 2.0, y: 2.0 }, Point { x: 62.0, y: 34.0 })
  live route = @scales.under(@scales.curve(trip.samples, sample => sample.end()))

  <svg class="thumbnail" viewBox="0 0 64 36" aria-hidden="true" style.--ant={trip.name.color}>
    <polygon class="band odd" points={point.listed(@route)}/>
    <polyline class="so-far" points={point.listed(@scales.curve(trip.samples, it => it.ant))}/>
  </svg>
}

view Bands(trip: Trip, scales: Plot) {
  live ends = trip.last().knots

  for leg in reverse 0..@ends.size {
    curve = scales.curve(trip.samples, sample => sample.knots[leg])
    y = scales.y(units.in_cm(@ends[leg]))
    next_y = if @ends.get(leg + 1) is some(next) { scales.y(units.in_cm(next)) } else { 0.0 }
    <polygon class="band" class.odd={leg % 2 == 1} points={point.listed(scales.under(curve))}/>
    if y - next_y >= letter_height {
      <text class="stop" x={scales.right + 7.0} y={y + 4.0}>
        {design.letter(trip.stops[leg + 1])}
      </text>
    }
  }
}

view Axes(scales: Plot) {
  <text class="unit" x="4" y="10">"cm from the nest"</text>
  for i, cm in plot.marks(scales.cm) key i {
    <path class="rule" d="M{scales.left} {scales.y(cm)}H{scales.right}"/>
    <text class="distance" x={scales.left - 5.0} y={scales.y(cm) + 4.0}>{cm.to_fixed(0)}</text>
  }
  for i, seconds in plot.marks(scales.seconds) key i {
    <text class="time" x={scales.x(seconds)} y={scales.bottom + 16.0}>
      "{seconds.to_fixed(0)} s"
    </text>
  }
}

// The crumb's line, and a bar where the ant is farthest below it.
view CrumbLine(trip: Trip, scales: Plot) {
  live widest = trip.widest()
  live bar = [scales.at(@widest.ticks, @widest.ant), scales.at(@widest.ticks, @widest.end())]

  <polyline class="crumb-line" points={point.listed(scales.curve(trip.samples, it => it.end()))}/>
  <polyline class="widest" points={point.listed(@bar)}/>
}

view Figures(trip: Trip) {
  <dl class="figures">
    if trip.ending != :lost {
      <div><dt>"First gap"</dt><dd>{words.whole_cm(trip.first_gap())}</dd></div>
      <div>
        <dt>"Widest gap"</dt><dd class="widest-gap">{words.whole_cm(trip.widest().gap())}</dd>
      </div>
    }
    <div><dt>"Walked"</dt><dd>{words.length(trip.walked())}</dd></div>
    <div tabindex="0" data-tip="How far the stretch behind the ant carried it">
      <dt>"Free ride"</dt><dd>{words.length(trip.carried())}</dd>
    </div>
  </dl>
}
