// A table of every claimant's award under every rule.
import fields
import extra/data_table
import ./dispute { Dispute }
import ./division { Division }
import ./favor
import ./labels { Exact, Name, percent }
import ./vessels { Rule }
import ./wording

pub data Row { who: Size, amount: Int }
pub Row is fields.Fields

fn columns() -> List<data_table.Column> {
  var all: List<data_table.Column> = [
    data_table.column("name", "Claimant", cell_class: "wrap", has_data: false),
    data_table.column("amount", "Claim"),
  ]

  for rule in Rule.all {
    all.push(data_table.column(rule.name, wording.title(rule), has_data: false))
  }

  all.push(data_table.column("best", "Does best under", cell_class: "wrap", has_data: false))
  all
}

pub view Comparison(dispute: Dispute) {
  live rows = List.filled_by(dispute.claimants.size, who => Row {
    who,
    amount: dispute.claimants[who].amount,
  })

  live table = data_table.table(@rows, row => "{row.who}", columns())
  live coverage = favor.coverage(dispute.divided_by(:proportional))

  <section class="chapter comparison">
    <hgroup>
      <h2>"Whom does each rule favor?"</h2>
      <p>
        if dispute.estate == 0 {
          "There is nothing to divide, so no rule favors anyone."
        } else if dispute.estate == dispute.total() {
          "The estate pays every claim in full, so no rule favors anyone."
        } else {
          "The estate could pay everyone " <Exact number={@coverage}/>
          " of their claim, which is the notch on each bar. A rule favors whoever it pays more than that."
        }
      </p>
    </hgroup>
    <div class="sheet">
      <data_table.Table table={@table} label="Awards under each rule">
        view cell(row, field) { <Cell dispute={dispute} who={row.who} field={field}/> }
      </data_table.Table>
    </div>
  </section>
}

view Cell(dispute: Dispute, who: Size, field: Str) {
  if Rule.from_name(field) is some(rule) {
    <Award division={dispute.divided_by(rule)} who={who}/>
  } else {
    match field {
      "name" => <Name dispute={dispute} who={who}/>
      "amount" => "{dispute.claimants[who].amount.with_commas()}"
      else => "{choice_of(favor.best_rules(dispute, who))}"
    }
  }
}

fn choice_of(rules: [Rule]) -> Text {
  if rules.size == Rule.all.size { return "Any rule" }
  rules.map(rule => wording.title(rule)).join(" or ")
}

view Award(division: Division, who: Size) {
  <div class="award who-{who}">
    <Exact number={division.award(who)}/>
    if favor.is_favored(division, who) { " " <span class="favored">"favored"</span> }
    <div class="bar">
      <div class="paid" style.width="{percent(division.part_paid(who))}%"></div>
      <div class="notch" style.left="{percent(favor.coverage(division))}%"></div>
    </div>
  </div>
}
