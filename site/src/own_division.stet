// The section in which a student proposes a division, and hears who objects.
import ./balance { balance_of }
import ./dispute { Dispute }
import ./division { Division }
import ./favor
import ./garment_test { GarmentTest }
import ./labels { Exact, Name }
import ./objections { must_change_hands, objection_in, rules_that_give }
import ./settling
import ./share_fields { ShareFields }
import ./study
import ./vessels { Rule }
import ./wording

pub view OwnDivision() {
  live balance = balance_of(study.work)

  <section class="chapter own-division">
    <hgroup>
      <h2>"Try your own division"</h2>
      <p>
        "Give out the whole estate, and hear who objects. Just one division satisfies everyone."
      </p>
    </hgroup>
    <div class="sheets">
      <ShareFields/>
      match @balance {
        :short(gap) => <p class="gap"><Exact number={gap}/> " is still to be given out."</p>
        :over(gap) => <p class="gap">"That is " <Exact number={gap}/> " more than the estate."</p>
        :exact(division) => {
          <Objections dispute={study.current} division={division}/>
          <Findings dispute={study.current} division={division}/>
        }
      }
    </div>
  </section>
}

view Objections(dispute: Dispute, division: Division) {
  live pair = settling.heard_pair(division)
  live objection = objection_in(division, @pair)

  <div class="objections">
    <GarmentTest
      dispute={dispute}
      division={division}
      source="your division"
      pair={@pair}
      on.choose={settling.choose_pair(value)}
    >
      <div class="hearing">
        <p class="objection">
          if @objection is some(objection) {
            <Name dispute={dispute} who={objection.objector}/>
            " objects, and would gain " <Exact number={objection.gain}/> "."
          } else {
            "Neither of these two objects."
          }
        </p>
        <button class="primary" disabled={@objection is none} on.click={settling.settle()}>
          "Let them settle"
        </button>
        <p class="settlement" role="status"><Settlement dispute={dispute}/></p>
      </div>
    </GarmentTest>
  </div>
}

view Settlement(dispute: Dispute) {
  match settling.settlement {
    some(:made(met)) => {
      <Name dispute={dispute} who={met.objector}/> " took " <Exact number={met.gain}/> " from "
      <Name dispute={dispute} who={met.rival}/> "."
    }
    some(:too_fine) => <span class="danger">{wording.too_fine()}</span>
    none => {}
  }
}

view Findings(dispute: Dispute, division: Division) {
  favored = favor.favored(division)
  distance = must_change_hands(division)

  <article class="sheet findings">
    <h3>"How it compares"</h3>
    <p>
      "Your division favors "
      if favored.is_empty() { "nobody" }
      for place, who in favored key who {
        {joiner(place, favored.size)}<Name dispute={dispute} who={who}/>
      }
      "."
    </p>
    <p>{givers(rules_that_give(division))}</p>
    <p class="distance" class.none={distance.numerator == 0}>
      if distance.numerator == 0 {
        "Nobody objects."
      } else {
        "To reach the Talmud’s division, " <Exact number={distance}/> " must change hands."
      }
    </p>
  </article>
}

fn givers(rules: [Rule]) -> Text {
  var titles = ""
  for place, rule in rules {
    titles.add("{joiner(place, rules.size)}{wording.title(rule)}")
  }

  if rules.is_empty() { return "None of the four rules gives these shares." }
  if rules.size == 1 { return "Only the {titles} rule gives exactly these shares." }
  "The {titles} rules give exactly these shares."
}

// What comes before an item of a list such as "A, B and C".
fn joiner(place: Size, size: Size) -> Str {
  if place == 0 { "" } else if place == size - 1 { " and " } else { ", " }
}
