// The record of a stretch of time, and two ways to print it.

import unicode
import ../lender { Activity, Tick }
import ./note { Note }

pub data Run {
  names: List<Text>,  // Indexed by each App's number.
  first_tick: Tick,
  ticks: List<Activity>,
  notes: List<Note>,
}

// Has a line for each note, with its tick, its application and what happened.
pub fn Run.log(self) -> Text {
  rows: List<List<Text>> =
    @notes.map(note => ["{note.at}", @names[Int(note.app)], note.what.describe(@names)])
  unicode.format_table(rows, [:right])
}

// Has a row for each application, and a column for each tick: # if it ran, w if it ran under
// warning, and ! if it overstayed. A new block of rows starts after each `width` ticks.
pub fn Run.chart(self, width: Size = 72) -> Text {
  require width >= 1

  var rows = List<List<Text>>()
  for start in 0..@ticks.size by width {
    if start > 0 { rows.push([]) }
    rows.push(["tick", "{@first_tick + start}"])
    for number, name in @names {
      var marks = ""
      for activity in @ticks[start..].first_items(width) { marks.add(mark(activity, number)) }
      rows.push([name, marks])
    }
  }

  unicode.format_table(rows, [])
}

fn mark(activity: Activity, number: Int) -> Str {
  match activity {
    :running(app) if Int(app) == number => "#"
    :warned(app) if Int(app) == number => "w"
    :overstaying(app) if Int(app) == number => "!"
    else => "."
  }
}
