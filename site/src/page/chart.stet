// The scouts' estimates of one room, beside its true area and their household's need.
import ../family { Family }
import ../finding { Finding }
import ../histogram { Bar, Scale }

// The axis is `width` long. The margins are always kept for the bars that are beyond its ends, so
// that it stays put when one appears. They also leave the markers' labels so much room that if both
// have to turn inward, the lower one falls short of the other marker.
const width = 320.0
const margin = 42.0
const floor = 124.0
const tallest = 88.0
const first_row = floor + 14.0
const second_row = floor + 31.0

// The text can't be measured before it's drawn, so this much is allowed for each character.
const character_width = 7.5
const label_gap = 4.0

pub view Chart(finding: Finding, area: Size) {
  scale = Scale(area, finding.seems)
  bars = histogram.bars_of(finding.report, scale)
  most = (bars.along + [bars.under, bars.over]).map(bar => bar.total()).max() else 0
  per_scout = tallest / F64(max(most, 40))
  bar_width = width / F64(bars.along.size)
  (low, high) = (figure(scale.low()), figure(F64(scale.high())))
  (truth, need) = markers_for(area, finding.family, scale)

  <svg
    class="chart family-{finding.family.name}"
    viewBox="{-margin} 0 {width + 2.0 * margin} 159"
    role="img"
    aria-label="A histogram of the scouts' estimates"
  >
    for k, bar in bars.along key k {
      <Stack bar={bar} x={F64(k) * bar_width} across={bar_width - 1.0} per_scout={per_scout}/>
    }
    if bars.under.total() > 0 {
      <Beyond side="under" end={low} bar={bars.under} x={-margin / 2.0} per_scout={per_scout}/>
    }
    if bars.over.total() > 0 {
      <Beyond
        side="over"
        end={high}
        bar={bars.over}
        x={width + margin / 2.0}
        per_scout={per_scout}
      />
    }
    <line class="axis" x1="0" y1={floor} x2={width} y2={floor}/>
    for k, tick in ticks_on(scale) key k {
      <text class="tick" x={x_of(tick, scale)} y={first_row}>{figure(tick)}</text>
    }
    <text class="range" x={width / 2.0} y={second_row}>"from {low} to {high} mm²"</text>
    <MarkerLine class="truth" marker={truth}/>
    <MarkerLine class="need" marker={need}/>
  </svg>
}

fn x_of(area: F64, scale: Scale) -> F64 { scale.position_of(area) * width }

fn width_of(text: Str) -> F64 { F64(text.char_count()) * character_width }

fn figure(area: F64) -> Text {
  if area.to_int() is some(whole) and F64(whole) == area { whole.with_commas() } else { "{area}" }
}

// The figures are 100 and its doublings and halvings, where they fit under the axis. A long scale
// skips some, to keep them apart.
fn ticks_on(scale: Scale) -> List<F64> {
  count = scale.doublings()
  ticks = List.filled_by(2 * count, k => 100.0 * 2.0.pow(F64(k - count))).filter(tick => {
    reach = width_of(figure(tick)) / 2.0
    reach <= x_of(tick, scale) <= width - reach
  })

  widest = ticks.map(tick => width_of(figure(tick))).max() else panic("100 is on every scale")
  step = ((widest + label_gap) * F64(count) / width).ceil().to_int() else panic("it's finite")
  List.filled_by(ticks.size.ceil_div(step), k => ticks[(ticks.size - 1) % step + k * step])
}

// The believers stand on the doubters.
view Stack(bar: Bar, x: F64, across: F64, per_scout: F64) {
  (doubt, belief) = (F64(bar.doubters) * per_scout, F64(bar.believers) * per_scout)

  if doubt > 0.0 {
    <rect class="doubters" x={x} y={floor - doubt} width={across} height={doubt}/>
  }
  if belief > 0.0 {
    <rect class="believers" x={x} y={floor - doubt - belief} width={across} height={belief}/>
  }
}

// A bar that's off the scale stands in a box of its own, whose middle is at `x`.
view Beyond(side: Str, end: Str, bar: Bar, x: F64, per_scout: F64) {
  <g class="beyond">
    <rect class="box" x={x - 10.0} y={floor - tallest - 3.0} width="20" height={tallest + 3.0}/>
    <Stack bar={bar} x={x - 5.0} across={10.0} per_scout={per_scout}/>
    <text x={x} y={first_row}>"{side} "<tspan x={x} y={second_row}>{end}</tspan></text>
  </g>
}

// A line at `x`, with its label to the left or the right of it, in the upper row or the lower.
data Marker { label: Text, x: F64, is_left: Bool, is_upper: Bool }

// Each label goes on the side that's away from the other marker, if there's room for it there. One
// that has to reach across the other marker goes above it.
fn markers_for(area: Size, family: Family, scale: Scale) -> (Marker, Marker) {
  truth = marker_at(area, "true area", area < family.need, scale)
  need = marker_at(family.need, "{family.title} needs", area >= family.need, scale)
  is_need_turned = need.is_left == (area < family.need)
  (Marker { ..truth, is_upper: not is_need_turned }, Marker { ..need, is_upper: is_need_turned })
}

fn marker_at(area: Size, words: Str, prefers_left: Bool, scale: Scale) -> Marker {
  (label, x) = ("{words} {area.with_commas()}", x_of(F64(area), scale))
  reach = label_gap + width_of(label)
  is_left = x + reach > width + margin or (prefers_left and x - reach >= -margin)
  Marker { label, x, is_left, is_upper: false }
}

view MarkerLine(marker: Marker, ...g) {
  baseline = if marker.is_upper { 12.0 } else { 29.0 }
  start = if marker.is_left { marker.x - label_gap } else { marker.x + label_gap }

  <g ...>
    <line x1={marker.x} y1={baseline - 10.0} x2={marker.x} y2={floor}/>
    <text class.left={marker.is_left} x={start} y={baseline}>{marker.label}</text>
  </g>
}
