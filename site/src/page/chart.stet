// The scouts' estimates of one room, beside its true area and their household's need.
import ../histogram { bar_count, position_of }
import ../world { Finding }

const width = 320.0
const floor = 112.0
const tallest = 78.0
const label_width = 110.0

pub view Chart(finding: Finding, area: Size) {
  bars = histogram.bars_of(finding.report)
  scale = tallest / F64(max(bars.map(bar => bar.believers + bar.doubters).max() else 0, 40))
  bar_width = width / F64(bar_count)

  // A label that has to reach across the other marker goes above it.
  is_need_on_top =
    finding.report.need <= area and position_of(finding.report.need) * width <= label_width

  <svg
    class="chart family-{finding.family.name}"
    viewBox="0 0 {width} 130"
    role="img"
    aria-label="A histogram of the scouts' estimates"
  >
    for k, bar in bars key k {
      (doubt, belief) = (F64(bar.doubters) * scale, F64(bar.believers) * scale)
      (x, top) = (F64(k) * bar_width, floor - doubt - belief)
      if doubt > 0.0 {
        <rect class="doubters" x={x} y={floor - doubt} width={bar_width - 1.0} height={doubt}/>
      }
      if belief > 0.0 {
        <rect class="believers" x={x} y={top} width={bar_width - 1.0} height={belief}/>
      }
    }
    <line class="axis" x1="0" y1={floor} x2={width} y2={floor}/>
    for tick in [100, 200, 400, 800, 1600, 3200, 6400] {
      <text class="tick" x={position_of(tick) * width} y="126">{tick.with_commas()}</text>
    }
    <Marker
      class="truth"
      label="true area"
      area={area}
      top={if is_need_on_top { 25.0 } else { 10.0 }}
      is_left={area < finding.report.need}
    />
    <Marker
      class="need"
      label="{finding.family.title} needs"
      area={finding.report.need}
      top={if is_need_on_top { 10.0 } else { 25.0 }}
      is_left={area >= finding.report.need}
    />
  </svg>
}

// The label goes on the side that's away from the other marker, if there's room for it there.
view Marker(label: Str, area: Size, top: F64, is_left: Bool, ...g) {
  x = position_of(area) * width
  goes_left = x > width - label_width or (is_left and x > label_width)

  <g ...>
    <line x1={x} y1={top - 9.0} x2={x} y2={floor}/>
    <text class.left={goes_left} x={if goes_left { x - 4.0 } else { x + 4.0 }} y={top}>
      "{label} {area.with_commas()}"
    </text>
  </g>
}
