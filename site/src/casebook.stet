// The cases that can be opened.
import icons { Icon }
import json
import ./case_card { CaseCard }
import ./cases
import ./classics

pub view Casebook() {
  <div id="casebook" tabindex="-1">
    <SavedCases/>
    <ClassicCases/>
  </div>
}

view SavedCases() {
  <section class="chapter">
    <hgroup>
      <h2>"Your cases"</h2>
      if cases.is_unreadable {
        <p class="danger">"The cases that were saved in this browser can’t be read."</p>
      } else if cases.saved.is_empty() {
        <p>
          "You have none yet. Set some claims and press “Save case” to see here whom each rule favors."
        </p>
      }
    </hgroup>
    <ul class="shelf saved">
      for case in cases.saved key json.encode(case) {
        <CaseCard title={case.title} dispute={case.dispute} on.open={cases.open(:saved(case))}>
          <button class="ghost icon" aria-label="Delete {case.title}" on.click={cases.delete(case)}>
            <Icon name={icons.trash}/>
          </button>
        </CaseCard>
      }
    </ul>
  </section>
}

view ClassicCases() {
  <section class="chapter">
    <hgroup>
      <h2>"Classic cases"</h2>
      <p>
        "Each bar is the estate, cut by one rule. A rule favors whoever it pays more than their proportional share."
      </p>
    </hgroup>
    <ul class="shelf classics">
      for place, classic in classics.all key place {
        <CaseCard
          title={classic.title}
          source={classic.source}
          remark={classic.remark}
          dispute={classic.dispute}
          on.open={cases.open(:classic(classic))}
        />
      }
    </ul>
  </section>
}
