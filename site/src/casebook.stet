// The cases that can be opened.
import ./case_card { CaseCard }
import ./cases
import ./classics

pub view Casebook() {
  <section class="chapter" id="casebook" tabindex="-1">
    <hgroup>
      <h2>"Classic cases"</h2>
      <p>
        "Each bar is the estate, cut by one rule. A rule favors whoever it pays more than their proportional share."
      </p>
    </hgroup>
    <ul class="shelf classics">
      for place, classic in classics.all key place {
        <CaseCard
          title={classic.title}
          source={classic.source}
          remark={classic.remark}
          dispute={classic.dispute}
          on.open={cases.open(classic.dispute)}
        />
      }
    </ul>
  </section>
}
