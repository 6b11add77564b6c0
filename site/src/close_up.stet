// One rule at a time: where it comes from, how its awards grow, and whether they pass the garment
// test.
import widgets/tabs
import ./pair_check { PairCheck }
import ./growth_chart { GrowthChart }
import ./study
import ./vessels { Rule }
import ./wording

pub view CloseUp() {
  var rule = Rule.talmud

  <section class="chapter">
    <hgroup><h2>"One rule, up close"</h2></hgroup>
    <tabs.Tabs
      id="rules"
      aria-label="Rules"
      items={Rule.all}
      selected={@rule}
      on.select={@rule = value}
    >
      view label(tab) { {wording.title(tab)} }
    </tabs.Tabs>
    <tabs.Panel id="rules" class="close-up">
      <p class="background">{wording.background(@rule)}</p>
      <article class="sheet">
        <hgroup>
          <h3>"As the estate grows"</h3>
          <p>
            "No line ever falls, so a larger estate hurts nobody. Click the chart to move the estate."
          </p>
        </hgroup>
        <GrowthChart rule={@rule} dispute={study.current} on.slide={study.set_estate(value)}/>
        <small class="muted">"Where two awards are the same, one line hides the other."</small>
      </article>
      <PairCheck rule={@rule} dispute={study.current}/>
    </tabs.Panel>
  </section>
}
