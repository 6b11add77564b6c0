import widgets/toasts
import ./case_strip { CaseStrip }
import ./casebook { Casebook }
import ./cases
import ./claims_editor { ClaimsEditor }
import ./close_up { CloseUp }
import ./comparison { Comparison }
import ./estate_bar { EstateBar }
import ./own_division { OwnDivision }
import ./sources { Sources }
import ./study
import ./undo_offers { UndoOffers }
import ./vessel_cards { VesselCards }

// This is imported for its tasks, which start with the page.
import ./presses

// Only saving, deleting and Undo change the saved cases, or anything else in the browser's storage.
claim never uses Storage.set except [cases.shelve, cases.unshelve]
claim never uses cases.shelve except [cases.save, cases.undo_delete]
claim never uses cases.unshelve except [cases.delete]

// Only the form saves a case, and only the list of saved cases deletes one.
claim never uses cases.save except [case_strip.SaveDialog]
claim never uses cases.delete except [casebook.SavedCases]

// A case is put back only if it's the one that was deleted, and the student pressed Undo.
claim before cases.undo_delete(case) {
  cases.unshelve(case) called and toasts.show_with_button(button: "Undo") returned true
}

// An opening or a removal is undone only if the student pressed Undo.
claim before study.undo(_) { toasts.show_with_button(button: "Undo") returned true }

view Page() {
  <main>
    <header class="masthead" id="top" tabindex="-1">
      <hgroup>
        <h1>"Dividing a Contested Estate"</h1>
        <p>
          "There isn’t enough to pay everyone. Slide the estate, and see who gets what under four classic rules."
        </p>
      </hgroup>
      <p class="epigraph">
        <span lang="he" dir="rtl">"שְׁנַיִם אוֹחֲזִין בְּטַלִּית"</span>
        <small>"“Two are holding a garment”"</small>
      </p>
    </header>
    <CaseStrip/>
    <ClaimsEditor/>
    // The estate's bar stays in view only for as long as something that follows it does.
    <div>
      <EstateBar/>
      <VesselCards dispute={study.current}/>
      <Comparison dispute={study.current}/>
      <CloseUp/>
      <OwnDivision/>
    </div>
    <Casebook/>
    <Sources/>
    <UndoOffers/>
    <toasts.ToastList/>
  </main>
}
