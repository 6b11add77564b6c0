// The four rules side by side, each as a set of linked vessels with its awards below.
import ./coins { in_coins }
import ./dispute { Dispute, letter }
import ./division { Division }
import ./fraction { Fraction }
import ./glassware { Glassware, Rectangle, ceiling, floor, pipe }
import ./heading { Headed }
import ./labels { Exact, Name, Roughly }
import ./offers
import ./pouring
import ./vessels { Rule }
import ./wording

pub view VesselCards(dispute: Dispute) {
  // The switch changes nothing that's studied or saved, ends no offer of Undo, and lets a pour go
  // on. Each of those takes one of these.
  claim never uses Headed.revise
  claim never uses Headed.follow
  claim never uses pouring.stop
  claim never uses offers.end
  claim never uses offers.end_removals
  claim never uses offers.end_all
  claim never uses Storage.set

  var shows_coins = false

  // By this attribute, presses.stet keeps the switch still while a press on it enters a figure.
  <label class="coin-switch" data-keep-still="">
    <input type="checkbox" role="switch" autocomplete="off" checked={edit @shows_coins}/>
    "Whole coins"
  </label>
  <section class="cards" aria-label="The four rules">
    for rule in Rule.all {
      <Card rule={rule} dispute={dispute} shows_coins={@shows_coins}/>
    }
  </section>
}

view Card(rule: Rule, dispute: Dispute, shows_coins: Bool) {
  live division = dispute.divided_by(rule)
  live coins = in_coins(rule, dispute.amounts(), dispute.estate)

  <article class="rule-card rule-{rule.name}">
    <hgroup><h2>{wording.title(rule)}</h2><p>{wording.vessel_shape(rule)}</p></hgroup>
    <svg
      viewBox="0 0 {glassware.width} {glassware.height}"
      role="img"
      aria-label="Linked vessels, which hold the awards listed below"
      class.dry={dispute.estate == 0}
    >
      <Vessels drawing={glassware.lay_out(rule, @division)}/>
    </svg>
    <dl>
      for who in 0..@division.parts.size {
        <div>
          <dt><Name dispute={dispute} who={who}/></dt>
          <dd>
            if shows_coins {
              <Coins count={@coins[who]} award={@division.award(who)}/>
            } else {
              <Figure number={@division.award(who)}/>
            }
          </dd>
        </div>
      }
    </dl>
    <p class="reading"><Reading rule={rule} division={@division}/></p>
  </article>
}

view Figure(number: Fraction) {
  <Exact number={number}/><Roughly number={number}/>
}

// Without its parentheses, 1 beside 1/2 would read as 1 1/2.
view Coins(count: Int, award: Fraction) {
  paid = Fraction(count, 1)

  <span class="coins">
    <Exact number={paid}/>
    if award != paid { " " <small>"(" <Exact number={award}/> ")"</small> }
  </span>
}

view Vessels(drawing: Glassware) {
  left = drawing.vessels[0].center
  right = drawing.vessels[drawing.vessels.size - 1].center

  <line class="shelf" x1="0" x2={glassware.width} y1={ceiling} y2={ceiling}/>
  <line class="shelf" x1="0" x2={glassware.width} y1={floor} y2={floor}/>
  <line class="tube wet" x1={left} x2={right} y1={pipe} y2={pipe}/>
  for who, vessel in drawing.vessels key who {
    <g class="vessel who-{who}">
      <line class="tube" x1={vessel.center} x2={vessel.center} y1={pipe} y2={ceiling}/>
      <line
        class="tube wet"
        x1={vessel.center}
        x2={vessel.center}
        y1={pipe}
        y2={drawing.waterline}
      />
      for place, chamber in vessel.chambers key place {
        <Pane shape={chamber.glass} class="hollow"/>
        <Pane shape={chamber.water} class="water"/>
        <Pane shape={chamber.glass} class="glass"/>
      }
      <circle cx={vessel.center} cy={pipe + 22.0} r="10"/>
      <text x={vessel.center} y={pipe + 26.0}>{letter(who)}</text>
    </g>
  }
  <line
    class="waterline"
    x1="0"
    x2={glassware.width}
    y1={drawing.waterline}
    y2={drawing.waterline}
  />
}

view Pane(shape: Rectangle, ...rect) {
  <rect x={shape.x} y={shape.y} width={shape.width} height={shape.height} .../>
}

// Says what the water's level means. No cap applies to the largest claim, so its figures are the
// ones that everyone else is measured by.
view Reading(rule: Rule, division: Division) {
  largest = division.largest_claimant()
  total = division.amounts.sum()

  if division.estate == 0 {
    "There is nothing to divide."
  } else if division.estate == total {
    "Every claim is paid in full."
  } else {
    match rule {
      :proportional => {
        "Everyone is paid " <Figure number={division.part_paid(largest)}/> " of their claim."
      }
      :equal_awards => {
        "Everyone gets " <Figure number={division.award(largest)}/>
        ", or their whole claim if that is less."
      }
      :equal_losses => {
        "Everyone loses " <Figure number={division.loss(largest)}/>
        ", or their whole claim if that is less."
      }
      :talmud if 2 * division.estate < total => {
        "Everyone gets " <Figure number={division.award(largest)}/>
        ", or half their claim if that is less."
      }
      :talmud if 2 * division.estate > total => {
        "Everyone loses " <Figure number={division.loss(largest)}/>
        ", or half their claim if that is less."
      }
      :talmud => "Everyone gets exactly half their claim."
    }
  }
}
