// Tries the garment rule on each pair of claimants, and shows the working for one of them.
// close_up.stet draws it for a rule, and own_division.stet for the student's shares.
import icons { Icon }
import ./dispute { Dispute, letter }
import ./division { Division }
import ./fraction { Fraction }
import ./garment { Garment, Pair, pairs_among, pool }
import ./labels { Exact, Name, Seal, percent }

// `source` is what to call the division, and `children` goes between the pairs and the working.
pub view GarmentTest(
  dispute: Dispute,
  division: Division,
  source: Str,
  pair: Pair,
  on.choose: Pair,
  children: view(),
) {
  live pairs = pairs_among(dispute.claimants.size)
  live passes = @pairs.count(it => pool(division, it.one, it.other).matches_awards)

  <article class="sheet">
    <hgroup>
      <h3>"The garment test"</h3>
      <p>
        "Two claimants pool their awards, and treat the sum as a contested garment. "
        "Each takes what the other concedes, and they halve the rest. Do they end up where they began?"
      </p>
    </hgroup>
    <div class="pairs" role="group" aria-label="Pairs">
      for it in @pairs key (it.one, it.other) {
        <PairButton division={division} pair={it} is_chosen={it == pair} on.choose={on.choose(it)}/>
      }
      <span class="tally">"{@passes} of {@pairs.size.with_noun("pair", "pairs")} unchanged"</span>
    </div>
    children()
    <Working source={source} dispute={dispute} division={division} pair={pair}/>
  </article>
}

view PairButton(division: Division, pair: Pair, is_chosen: Bool, on.choose) {
  passes = pool(division, pair.one, pair.other).matches_awards

  <button
    class="pair"
    aria-pressed={is_chosen}
    aria-label="{letter(pair.one)} and {letter(pair.other)}, {if passes { "unchanged" } else { "changed" }}"
    on.click={on.choose()}
  >
    <Seal who={pair.one}/><Seal who={pair.other}/>
    <span class={if passes { "success" } else { "danger" }}>
      <Icon name={if passes { icons.check } else { icons.x }}/>
    </span>
  </button>
}

view Working(source: Str, dispute: Dispute, division: Division, pair: Pair) {
  worked = pool(division, pair.one, pair.other)

  if worked.whole.numerator == 0 {
    <p class="no-garment">"Neither was awarded anything, so there is no garment to contest."</p>
  } else {
    <Cloth worked={worked} pair={pair} award={division.award(pair.one)}/>
    <ol class="steps">
      <li>"Together they hold " <Exact number={worked.whole}/> ". That is the garment."</li>
      <Concession dispute={dispute} who={pair.one} conceded={worked.second.conceded}/>
      <Concession dispute={dispute} who={pair.other} conceded={worked.first.conceded}/>
      if worked.are_paid_in_full {
        <li>"Both are paid in full, so nothing is contested."</li>
      } else {
        <li>
          "They halve the contested " <Exact number={worked.contested}/> ", and take "
          <Exact number={worked.half_of_contested}/> " each."
        </li>
      }
    </ol>
    <p class="verdict" class.fails={not worked.matches_awards}>
      "The garment gives them "
      <Exact number={worked.first.share}/>
      " and "
      <Exact number={worked.second.share}/>
      if worked.matches_awards {
        ", just as {source} did."
      } else {
        ", but {source} gave them "
        <Exact number={division.award(pair.one)}/>
        " and "
        <Exact number={division.award(pair.other)}/> "."
      }
    </p>
  }
}

// What `who` concedes to the other of the pair.
view Concession(dispute: Dispute, who: Size, conceded: Fraction) {
  amount = dispute.claimants[who].amount.with_commas()

  <li>
    <Name dispute={dispute} who={who}/>
    if conceded.numerator == 0 {
      " claims {amount}, and so concedes nothing."
    } else {
      " claims only {amount}, and so concedes " <Exact number={conceded}/> "."
    }
  </li>
}

// The garment, cut into its parts. A pin marks where the division's own awards would cut it.
view Cloth(worked: Garment, pair: Pair, award: Fraction) {
  whole = worked.whole.to_float()

  <figure class="garment">
    <div class="pins">
      <span class="pin" style.left="{percent(award, of: whole)}%">"awarded"</span>
    </div>
    <div class="cloth" role="img" aria-label="The garment, cut as the steps below describe">
      <div class="who-{pair.one}" style.width="{percent(worked.first.conceded, of: whole)}%"></div>
      <div
        class="who-{pair.one} contested"
        style.width="{percent(worked.half_of_contested, of: whole)}%"
      ></div>
      <div
        class="who-{pair.other} contested cut"
        style.width="{percent(worked.half_of_contested, of: whole)}%"
      ></div>
      <div
        class="who-{pair.other}"
        style.width="{percent(worked.second.conceded, of: whole)}%"
      ></div>
    </div>
    <figcaption>"Plain cloth is conceded, and striped cloth is contested."</figcaption>
  </figure>
}
