// A case at a glance: its claims, how each rule cuts its estate, and whom that favors.
import ./dispute { Dispute }
import ./division { Division }
import ./favor
import ./labels { Name, Seal, percent }
import ./vessels { Rule }
import ./wording

// `children` is for any buttons that go beside Open.
pub view CaseCard(
  title: Str,
  source: Str = "",
  remark: Str = "",
  dispute: Dispute,
  on.open,
  children: view(),
) {
  estate = dispute.estate.with_commas()

  <li class="sheet case-card">
    <hgroup>
      <h3><bdi>{title}</bdi></h3>
      <p>
        "Estate of {estate}"
        if not source.is_empty() { " · {source}" }
      </p>
    </hgroup>
    <ul class="claimed">
      for who, claimant in dispute.claimants key who {
        <li><Name dispute={dispute} who={who}/>" " <b>{claimant.amount.with_commas()}</b></li>
      }
    </ul>
    <dl>
      for rule in Rule.all {
        <dt>{wording.title(rule)}</dt>
        <Outcome dispute={dispute} division={dispute.divided_by(rule)}/>
      }
    </dl>
    <footer>
      <p>{remark}</p>
      children()
      <button aria-label="Open {title}, estate of {estate}" on.click={on.open()}>"Open"</button>
    </footer>
  </li>
}

view Outcome(dispute: Dispute, division: Division) {
  favored = favor.favored(division)

  <dd class="slices" aria-hidden="true">
    for who, part in division.parts if part > 0 key who {
      <span class="who-{who}" style.width="{percent(division.part_of_estate(who))}%"></span>
    }
  </dd>
  <dd class="favors">
    if favored.is_empty() { "favors nobody" } else { "favors " }
    for who in favored {
      <span title={dispute.name(who)}><Seal who={who}/></span>
    }
  </dd>
}
