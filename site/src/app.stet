import widgets/toasts
import ./case_strip { CaseStrip }
import ./casebook { Casebook }
import ./claims_editor { ClaimsEditor }
import ./close_up { CloseUp }
import ./comparison { Comparison }
import ./estate_bar { EstateBar }
import ./sources { Sources }
import ./study
import ./vessel_cards { VesselCards }

view Page() {
  <main>
    <header class="masthead" id="top" tabindex="-1">
      <hgroup>
        <h1>"Dividing a Contested Estate"</h1>
        <p>
          "There isn’t enough to pay everyone. Slide the estate, and see who gets what under four classic rules."
        </p>
      </hgroup>
      <p class="epigraph">
        <span lang="he" dir="rtl">"שְׁנַיִם אוֹחֲזִין בְּטַלִּית"</span>
        <small>"“Two are holding a garment”"</small>
      </p>
    </header>
    <CaseStrip/>
    <ClaimsEditor/>
    // The estate's bar stays in view only for as long as something that follows it does.
    <div>
      <EstateBar/>
      <VesselCards dispute={study.current}/>
      <Comparison dispute={study.current}/>
      <CloseUp/>
    </div>
    <Casebook/>
    <Sources/>
    <toasts.ToastList/>
  </main>
}
