// The chronicle's last part, which sets each of the mayor's decisions beside the truth.
import ./chronicle { Entry, WeekRecord }
import ./phrases { direction }
import ./prose { columns, heading, item, paragraph }
import ./volcano { Eruption, Magma, Rumble, Volcano, Year, force_of }

// Magma that stalls above this depth was within about a week of erupting.
const near_miss_depth = 1200

pub fn write(chronicle: [Entry], volcano: Volcano) -> Text {
  var text = heading("What was really happening") + paragraph(
    "Here is the truth at each of your decisions, with what your instruments said in brackets."
  )

  for entries in chronicle.chunks_by(entry => entry.year) {
    // A mayor who resigned at a council made no decision that year.
    if not entries.any(entry => entry.event is :spent(_)) { continue }
    number = entries[0].year
    weeks =
      entries.filter_map(entry => if entry.event is :rumbled(week) { some(week) } else { none })
    text.add("\n" + write_year(number, volcano.years[number - 1], weeks))
  }

  text
}

fn write_year(number: Int, year: Year, decided: [WeekRecord]) -> Text {
  council = "Year {number}. As the council met, the swelling was {year.swelling} cm"
  rumble = year.rumble else return "{council}, and nothing stirred.\n"
  var rows: List<List<Text>> = [["Wk", "Depth", "Gas", "Swelling", "Bulge", "You said"]]
  for index, week in rumble.weeks {
    rows.push(week_row(index + 1, week.magma, decided.get(index)))

    // The warnings alone can fill the line, so the pledges go below them.
    if decided.get(index) is some(record) and phrases.pledges(record) is some(pledged) {
      rows.push(["", "", "", "", "", pledged])
    }
  }

  "{council}.\n" + columns(rows, "rllll") + item(write_ending(rumble))
}

// A week has no record if the mayor had resigned by then.
fn week_row(number: Int, magma: Magma, record: read WeekRecord?) -> List<Text> {
  week = record else return [
    "{number}",
    "{magma.depth}",
    "{magma.gas}",
    "{magma.swelling}",
    direction(magma.bearing),
    "(resigned)",
  ]

  shown = week.bulletin.reading
  [
    "{number}",
    "{magma.depth} ({shown.depth.value})",
    "{magma.gas} ({shown.gas.value})",
    "{magma.swelling} ({shown.swelling.value})",
    "{direction(magma.bearing)} ({shown.bearing.value.zero_pad(3)})",
    phrases.orders(week),
  ]
}

fn write_ending(rumble: Rumble) -> Text {
  match rumble.ending {
    :erupted(eruption) => "The magma broke through, in a {eruption.force} eruption."
    :stalled(depth) if depth >= near_miss_depth => "The magma stalled {depth} m down."
    :stalled(depth) => {
      last = rumble.weeks[rumble.weeks.size - 1].magma
      averted = Eruption { force: force_of(last.swelling), bearing: last.bearing }
      "A NEAR MISS. The magma stalled just {depth} m down, and nobody ever knew. "
        + "It would have struck {phrases.struck_by(averted)}."
    }
  }
}
