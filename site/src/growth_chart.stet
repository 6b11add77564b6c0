// A chart of every award under one rule, from an empty estate to a full one.
import ./amounts { Amount, largest_of }
import ./dispute { Dispute, letter }
import ./fraction { Fraction }
import ./growth { Corner }
import ./vessels { Rule }

const width = 560.0
const height = 370.0
const left = 20.0
const right = 520.0
const top = 30.0
const bottom = 330.0

// The estate and the award at the chart's far corner.
data Scale { total: Int, largest: Int }

fn Scale.x(self, estate: F64) -> F64 { left + (right - left) * estate / F64(@total) }
fn Scale.y(self, award: F64) -> F64 { bottom - (bottom - top) * award / F64(@largest) }

fn Scale.estate_at(self, x: F64) -> Int {
  ((x - left) / (right - left) * F64(@total)).round().to_int_clamped(0, @total)
}

fn Scale.points(self, line: [Corner]) -> Text {
  line.map(it => "{@x(it.estate).to_fixed(1)},{@y(it.award).to_fixed(1)}").join(" ")
}

pub view GrowthChart(rule: Rule, dispute: Dispute, on.slide: Int) {
  var is_dragging = false

  // Whether the last pointerdown was a finger's, inside the chart. The mousedown that follows a tap
  // looks like a mouse's, so it has to go by this.
  var is_touched = false

  live amounts = dispute.amounts()
  live scale = Scale { total: dispute.total(), largest: largest_of(@amounts) }
  live division = dispute.divided_by(rule)
  live cursor = @scale.x(F64(dispute.estate))

  fn slide_to(pointer: PointerEvent) {
    on.slide(@scale.estate_at(pointer.x * width / pointer.width))
  }

  // A finger may only be scrolling past, so it has to tap. One that just misses is heard here too.
  fn grab(pointer: PointerEvent) {
    is_inside = 0.0 <= pointer.x <= pointer.width and 0.0 <= pointer.y <= pointer.height
    @is_touched = pointer.touch and is_inside
    @is_dragging = pointer.button == 0 and not pointer.touch
    if @is_dragging { slide_to(pointer) }
  }

  <svg
    class="growth"
    viewBox="0 0 {width} {height}"
    role="img"
    aria-label="Each award as the estate grows"
    on.pointerdown={grab(event)}
    on.pointermove={if @is_dragging { slide_to(event) }}
    on.pointerup={@is_dragging = false}
    on.pointercancel={@is_dragging = false}
    // The browser sends this after a tap, but not after a touch that only stops a scroll.
    on.mousedown={if @is_touched { slide_to(event) }}
    // By this, presses.stet enters any figure that's still being typed just before that.
    data-moves-estate-at="mousedown"
  >
    <Axes scale={@scale}/>
    <Lines rule={rule} amounts={@amounts} scale={@scale}/>
    <line class="cursor" x1={@cursor} x2={@cursor} y1={top} y2={bottom}/>
    for who in 0..@division.parts.size {
      <circle
        class="now who-{who}"
        cx={@cursor}
        cy={@scale.y(@division.award(who).to_float())}
        r="6"
      />
    }
  </svg>
}

view Axes(scale: Scale) {
  middle = (left + right) / 2.0
  halfway_up = (top + bottom) / 2.0

  <path
    class="grid"
    d="M{left},{top} H{right} M{left},{halfway_up} H{right} M{right},{top} V{bottom}"
  />
  <path class="axis" d="M{left},{top} V{bottom} H{right}"/>
  <path class="half" d="M{middle},{top} V{bottom}"/>
  <text class="tick" x={left} y={top - 8.0}>"award {scale.largest.with_commas()}"</text>
  <text class="tick" x={left + 6.0} y={halfway_up - 6.0}>{Fraction(scale.largest, 2).text()}</text>
  <text class="tick" x={left} y={bottom + 24.0}>"0"</text>
  <text class="tick" x={middle} y={bottom + 24.0} text-anchor="middle">
    {Fraction(scale.total, 2).text()}
  </text>
  <text class="tick" x={right} y={bottom + 24.0} text-anchor="end">
    "estate {scale.total.with_commas()}"
  </text>
}

view Lines(rule: Rule, amounts: List<Amount>, scale: Scale) {
  labels = growth.spread(amounts.map(amount => scale.y(F64(amount))), 23.0, bottom)

  for who, label in labels key who {
    <g class="who-{who}">
      <polyline points={scale.points(growth.corners(rule, amounts, who))}/>
      <circle cx={right + 22.0} cy={label} r="11"/>
      <text class="letter" x={right + 22.0} y={label + 4.5}>{letter(who)}</text>
    </g>
  }
}
