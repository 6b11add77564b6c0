// The section in which a student proposes a division.
import ./labels { Exact }
import ./share_fields { ShareFields }
import ./study

pub view OwnDivision() {
  live balance = study.proposal.balance(study.current.estate)

  <section class="chapter own-division">
    <hgroup>
      <h2>"Try your own division"</h2>
      <p>"Give out the whole estate, and hear who objects. Just one division satisfies everyone."</p>
    </hgroup>
    <div class="sheets">
      <ShareFields/>
      match @balance {
        :short(gap) => <p class="gap"><Exact number={gap}/> " is still to be given out."</p>
        :over(gap) => <p class="gap">"That is " <Exact number={gap}/> " more than the estate."</p>
        :exact(_) => {}
      }
    </div>
  </section>
}
