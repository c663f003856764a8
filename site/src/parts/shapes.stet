// The geometry of a burndown chart. x counts days from the first, and y counts minutes downward
// from zero, so hours in hand are negative and extra time is positive.
import ../rules/forecast { DayOfWork }
import ../rules/ledger { Pool, Source }

// The layers of the chart, from the bottom up.
pub table Layer | label: Str {
  prepaid       | "Prepaid"
  rollover      | "Rollover"
  monthly       | "Monthly"
}

pub fn layer_of(source: Source) -> Layer {
  match source {
    :monthly(_) => :monthly
    :rollover(_) => :rollover
    :block(_, _) => :prepaid
  }
}

pub data Point { x: Int, y: Int }

// The top of a layer, with all those under it. Each day slopes from its morning to its evening.
pub fn skyline(days: [DayOfWork], layer: Layer) -> List<Point> {
  var points = List<Point>()
  for x, day in days {
    points.push(Point { x, y: -height(day.morning, layer) })
    points.push(Point { x: x + 1, y: -height(day.evening, layer) })
  }

  points
}

fn height(pools: [Pool], top: Layer) -> Int {
  pools.sum(pool => if Int(layer_of(pool.grant.source)) <= Int(top) { pool.left } else { 0 })
}

// Extra time piles up under the axis, and starts again with each month.
pub fn overrun_line(days: [DayOfWork]) -> List<Point> {
  var points = List<Point>(), depth = 0
  for x, day in days {
    if day.day.day == 1 { depth = 0 }
    points.push(Point { x, y: depth })
    depth += day.extra
    points.push(Point { x: x + 1, y: depth })
  }

  points
}

pub fn line(points: [Point]) -> Text { points.map(point => "{point.x},{point.y}").join(" ") }

// The shape between a line and the axis.
pub fn area(points: [Point]) -> Text { "0,0 {line(points)} {points.last()?.x else 0},0" }

// How many days and minutes the chart spans, and the minutes between its grid lines.
pub data Scale { days: Int, above: Int, below: Int, step: Int }

pub fn scale_of(days: [DayOfWork]) -> Scale {
  peak = max(days.map(day => height(day.morning, :monthly)).max() else 0, 60)
  depth = overrun_line(days).map(point => point.y).max() else 0
  step = round_step(peak + depth)
  Scale { days: max(days.size, 1), above: peak + step / 3, below: depth + step / 8, step }
}

// The least of 1, 2, 5, 10, 20 and so on, in hours, that needs no more than six lines.
fn round_step(span: Int) -> Int {
  var unit = 60
  loop {
    for factor in [1, 2, 5] {
      if span <= 6 * unit * factor { return unit * factor }
    }

    unit *= 10
  }
}

pub fn Scale.view_box(self) -> Text { "0 {-@above} {@days} {@above + @below}" }
pub fn Scale.percent_across(self, x: Int) -> F64 { 100.0 * F64(x) / F64(@days) }
pub fn Scale.percent_down(self, y: Int) -> F64 { 100.0 * F64(y + @above) / F64(@above + @below) }

pub fn Scale.grid_lines(self) -> List<Int> {
  var lines = List<Int>()
  for n in -(@above / @step)..=@below / @step { lines.push(n * @step) }
  lines
}
