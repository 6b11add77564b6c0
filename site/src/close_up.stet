// One rule at a time: where it comes from, how its awards grow, and whether they pass the garment
// test.
import widgets/tabs
import ./dispute { Dispute }
import ./garment { Pair, pairs_among }
import ./garment_test { GarmentTest }
import ./growth_chart { GrowthChart }
import ./study
import ./vessels { Rule }
import ./wording

pub view CloseUp() {
  var rule = Rule.talmud

  <section class="chapter">
    <hgroup><h2>"One rule, up close"</h2></hgroup>
    <tabs.Tabs
      id="rules"
      aria-label="Rules"
      items={Rule.all}
      selected={@rule}
      on.select={@rule = value}
    >
      view label(tab) { {wording.title(tab)} }
    </tabs.Tabs>
    <tabs.Panel id="rules" class="close-up">
      <p class="background">{wording.background(@rule)}</p>
      <article class="sheet">
        <hgroup>
          <h3>"As the estate grows"</h3>
          <p>
            "No line ever falls, so a larger estate hurts nobody. Click the chart to move the estate."
          </p>
        </hgroup>
        <GrowthChart rule={@rule} dispute={study.current} on.slide={study.set_estate(value)}/>
        <small class="muted">"Where two awards are the same, one line hides the other."</small>
      </article>
      <RuleTest rule={@rule} dispute={study.current}/>
    </tabs.Panel>
  </section>
}

// The garment test of a rule. Its pair is its own, and not the one under "Try your own division".
view RuleTest(rule: Rule, dispute: Dispute) {
  var chosen = Pair { one: 0, other: 1 }
  live pairs = pairs_among(dispute.claimants.size)

  <GarmentTest
    dispute={dispute}
    division={dispute.divided_by(rule)}
    source="the {wording.title(rule)} rule"
    pair={if @pairs.has(@chosen) { @chosen } else { @pairs[0] }}
    on.choose={@chosen = value}
  />
}
