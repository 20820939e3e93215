// The one calendar that all of a project's timelines are drawn on.
import ./comparison { Comparison }
import ./project { Project }
import ./wording

const max_ticks = 7

// `length` is in days.
pub data Axis { length: Int, ticks: List<Tick> }
pub data Tick { key day: Int, label: Text }

pub fn Axis.new(project: Project, comparison: Comparison) -> Axis {
  // No bar runs off the end.
  claim every outcome in comparison.outcomes { outcome.forecast.figures.approval < result.length }

  latest = comparison.outcomes.map(outcome => outcome.forecast.figures.approval).max() else 0

  // A distant deadline is left off, so that it doesn't squeeze the routes into a corner.
  deadline = project.deadline_day() else 0
  last_day = if deadline <= latest * 2 { max(latest, deadline) } else { latest }

  // The scale moves in steps, so that it doesn't shift under the bars at every small change.
  length = (last_day / 30 + 1) * 30
  Axis { length, ticks: month_ticks(project, length) }
}

fn month_ticks(project: Project, length: Int) -> List<Tick> {
  months_apart = length.ceil_div(30 * max_ticks)
  var ticks = List<Tick>(), year = project.filed_on.year
  for count in 0..max_ticks {
    date = project.filed_on.with_day(1).plus_months(1 + count * months_apart) else break
    day = Int(date.day_number()) - project.filed_on.day_number()
    if day >= length { break }

    label = if date.year == year {
      wording.month(date)
    } else {
      "{wording.month(date)} {date.year}"
    }

    ticks.push(Tick { day, label })
    year = date.year
  }

  ticks
}

pub fn Axis.has(self, day: Int) -> Bool { 0 <= day <= @length }

// How much of the axis these days take up, to a hundredth of a percent.
pub fn Axis.percent(self, days: Int) -> F64 { F64(days * 10_000 / @length) / 100.0 }
