// The logbook: a table of the trips that have ended, beside the chart of one of them.
import fields
import extra/data_table
import ./chart
import ./logbook { Entry }
import ./saved
import ./words

const long_odds = "Against the odds"

// What the table sorts by.
data Row { number: Int, ant: Text, web: Text, ending: Text, ticks: Int, gap_growth: F64 }
Row is fields.Fields

fn row_of(entry: Entry) -> Row {
  trip = entry.trip
  Row {
    number: entry.number,
    ant: trip.name.label,
    web: entry.level_title,
    ending: match trip.ending {
      :arrived => if trip.beat_the_odds() { long_odds } else { "Arrived" }
      :fell_short(_) => "Fell short"
      :lost => "Lost"
    },
    ticks: trip.ticks(),
    gap_growth: if trip.ending == :lost {
      0.0
    } else {
      F64(trip.widest().gap()) / F64(trip.first_gap())
    },
  }
}

pub view LogbookScreen() {
  var only_long_odds = false
  var chosen: Int? = none

  live entries = saved.logbook.entries.filter(it => it.trip.beat_the_odds() or not @only_long_odds)
  live shown = if @entries.first_where(it => it.number == @chosen) is some(entry) {
    entry
  } else {
    @entries.last()
  }

  <div class="logbook">
    <header>
      <p>
        "Every trip ends up here. One is " <strong>"against the odds"</strong>
        " if the gap to the crumb grew by half or more, and the ant arrived anyway."
      </p>
      <label>
        <input type="checkbox" role="switch" checked={edit @only_long_odds}/>
        "Only against the odds"
      </label>
    </header>
    if @shown is some(entry) {
      <Trips entries={@entries} shown={entry.number} on.choose={@chosen = value}/>
      <article class="panel" id="logged-trip">
        <h3>"{entry.trip.name.label}'s trip" <small>" in {entry.level_title}"</small></h3>
        <p class="ending">{words.ending(entry.trip, is_forecast: false)}</p>
        <chart.Chart trip={entry.trip} walked={entry.trip.ticks()}/>
      </article>
    } else if saved.logbook.entries.is_empty() {
      <p class="empty">"No ant has finished a trip yet. Start the winch, and come back."</p>
    } else {
      <p class="empty">"No ant has beaten the odds yet. Try The old paradox."</p>
    }
  </div>
}

view Trips(entries: [Entry], shown: Int, on.choose: Int) {
  // The style sheet keeps room beside the chart for these widths. A long title wraps.
  live columns = [
    data_table.column("number", "Trip", width: 120),
    data_table.column("ant", "Ant", width: 68),
    data_table.column("web", "Web"),
    data_table.column("ending", "Ending", width: 132),
    data_table.column("ticks", "Time", width: 76, numeric: true),
    data_table.column("gap_growth", "Gap grew", width: 104, numeric: true),
  ]
  live table = data_table.table(
    entries.map(row_of),
    row => "{row.number}",
    @columns,
    default_sort: "-number",
    is_paged: false,
  )

  fn choose(number: Int) {
    on.choose(number)
    Window.scroll_into_view("logged-trip")
  }

  <data_table.Table table={@table} label="Trips" class="trips">
    view cell(row, field) {
      match field {
        "number" => {
          <button
            class="plain row-link"
            aria-label="Chart of trip {row.number}"
            aria-current={row.number == shown}
            on.click={choose(row.number)}
          >
            if entries.first_where(it => it.number == row.number) is some(entry) {
              <chart.Thumbnail trip={entry.trip}/>
            }
            "{row.number}"
          </button>
        }
        "web" => <span class="title">{row.web}</span>
        "ticks" => "{words.clock(row.ticks)}"
        "gap_growth" => if row.gap_growth == 0.0 { "–" } else { "{words.growth(row.gap_growth)}" }
        "ending" if row.ending == long_odds => <span class="badge warning">{row.ending}</span>
        else => "{@table.cell_text(row, field)}"
      }
    }
  </data_table.Table>
}
