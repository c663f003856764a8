// A client's hours over time, drawn small for a card or large with labels.
import locale
import time { Date }
import ../rules/forecast { DayOfWork, Forecast }
import ../rules/lengths { show }
import ../words
import ./shapes { Layer, Scale }

// Last month, this month and the next.
pub view Sparkline(forecast: Forecast) {
  live days = forecast.days.filter(
    it => forecast.today.year_month().months_until(it.day.year_month()).abs() <= 1
  )

  <div class="spark">
    <Plot days={@days} today={forecast.today} scale={shapes.scale_of(@days)}/>
  </div>
}

pub view Burndown(forecast: Forecast) {
  var pointed_at: Int? = none
  live scale = shapes.scale_of(forecast.days)
  live today_at = time.days_between(forecast.days[0].day, forecast.today)
  live cursor = (@pointed_at else @today_at).clamp(0, forecast.days.size - 1)
  live reading = describe(forecast.days[@cursor], forecast.today)

  fn point(event: PointerEvent) {
    @pointed_at = (event.x / event.width * F64(@scale.days)).floor().to_int()
  }

  <figure>
    <figcaption><p class="reading">{@reading}</p><Legend/></figcaption>
    <div
      class="plot"
      role="slider"
      tabindex="0"
      aria-label="Day on the burndown chart"
      aria-valuemin="0"
      aria-valuemax={forecast.days.size - 1}
      aria-valuenow={@cursor}
      aria-valuetext={@reading}
      on.pointerdown={point(event)}
      on.pointermove={point(event)}
      on.pointerleave={if not event.touch { @pointed_at = none }}
      on.blur={@pointed_at = none}
      on.keydown.left.prevent={@pointed_at = @cursor - 1}
      on.keydown.right.prevent={@pointed_at = @cursor + 1}
    >
      <Axes days={forecast.days} scale={@scale}/>
      <Plot days={forecast.days} today={forecast.today} scale={@scale}/>
      <span class="today" style.left="{@scale.percent_across(@today_at + 1)}%">"Today"</span>
      if @pointed_at is not none {
        <span
          class="cursor"
          style.left="{@scale.percent_across(@cursor + 1)}%"
          style.top="{@scale.percent_down(-forecast.days[@cursor].left())}%"
        ></span>
      }
    </div>
  </figure>
}

fn describe(it: DayOfWork, today: Date) -> Text {
  var facts: List<Text> = ["{show(it.left())} left"]
  if it.charged > 0 { facts.push("{show(it.charged)} charged") }
  if it.extra > 0 { facts.push("{show(it.extra)} of it extra") }
  if it.expiring() > 0 { facts.push("{show(it.expiring())} expiring") }
  when = if it.day == today { "Today" } else { words.day(it.day) }
  "{when}{if it.day > today { " (forecast)" } else { "" }}: {facts.join(", ")}"
}

view Plot(days: List<DayOfWork>, today: Date, scale: Scale) {
  live past = days.count(it => it.day <= today)
  live outline = shapes.skyline(days, :monthly)

  <svg viewBox={scale.view_box()} preserveAspectRatio="none" aria-hidden="true">
    for layer in Layer.all.reversed() {
      <polygon class="layer-{layer.name}" points={shapes.area(shapes.skyline(days, layer))}/>
    }
    <polygon class="layer-extra" points={shapes.area(shapes.overrun_line(days))}/>
    <rect
      class="future"
      x={@past}
      y={-scale.above}
      width={days.size - @past}
      height={scale.above + scale.below}
    />
    <line class="axis" x1="0" x2={days.size} y1="0" y2="0"/>
    <polyline class="actual" points={shapes.line(@outline[..2 * @past])}/>
    <polyline class="projected" points={shapes.line(@outline[max(2 * @past - 1, 0)..])}/>
    for x, it in days if it.expiring() > 0 key x {
      <line class="expiry" x1={x + 1} x2={x + 1} y1={-it.left()} y2={it.expiring() - it.left()}/>
    }
    <line class="now" x1={@past} x2={@past} y1={-scale.above} y2={scale.below}/>
  </svg>
}

view Axes(days: List<DayOfWork>, scale: Scale) {
  for y in scale.grid_lines() {
    <span class="hours" style.top="{scale.percent_down(y)}%"><span>{show(-y)}</span></span>
  }
  for x, it in days if it.day.day == 1 key x {
    <span class="month" style.left="{scale.percent_across(x)}%">
      {locale.date(it.day, :short_month)}
    </span>
  }
}

pub view Legend() {
  <ul class="legend">
    for layer in Layer.all.reversed() {
      <li><span class="swatch layer-{layer.name}"></span>{layer.label}</li>
    }
    <li><span class="swatch layer-expired"></span>"Expires unused"</li>
    <li><span class="swatch layer-extra"></span>"Extra"</li>
  </ul>
}
