// The record of a stretch of time, and two ways to print it.

import unicode
import ../lender { Activity, Tick }
import ./note { Note }

pub data Run {
  names: List<Text>,  // Indexed by each App's number.
  first_tick: Tick,
  ticks: List<Activity>,
  notes: List<Note>,
  disk_ticks: List<Tick> = [],  // Those that were spent on a transfer.
}

// Has a line for each note, with its tick, its application and what happened.
pub fn Run.log(self) -> Text {
  rows: List<List<Text>> =
    @notes.map(note => ["{note.at}", @names[Int(note.app)], note.what.describe(@names)])
  unicode.format_table(rows, [:right])
}

// Has a row for each application, and a column for each tick: # if it ran, or d if that was for a
// transfer, w if it ran under warning, and ! if it overstayed. A new block of rows starts after
// each `width` ticks.
pub fn Run.chart(self, width: Size = 72) -> Text {
  require width >= 1

  disk_ticks = Set.of(@disk_ticks)
  var rows = List<List<Text>>()
  for start in 0..@ticks.size by width {
    if start > 0 { rows.push([]) }
    rows.push(["tick", "{@first_tick + start}"])
    for number, name in @names {
      var marks = ""
      for column, activity in @ticks[start..].first_items(width) {
        marks.add(mark(activity, number, @first_tick + start + column, disk_ticks))
      }

      rows.push([name, marks])
    }
  }

  unicode.format_table(rows, [])
}

fn mark(activity: Activity, number: Int, tick: Tick, disk_ticks: Set<Tick>) -> Str {
  match activity {
    :running(app) if Int(app) == number => if disk_ticks.has(tick) { "d" } else { "#" }
    :warned(app) if Int(app) == number => "w"
    :overstaying(app) if Int(app) == number => "!"
    else => "."
  }
}
