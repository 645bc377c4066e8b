// The estimated costs, which are ranges that narrow as the topics are settled.
import fields
import extra/data_table
import ./planner

data Line { item: Text, amount: Text }
pub Line is fields.Fields

pub view Costs() {
  live totals = planner.prospects.totals()
  live lines: List<Line> = [Line { item: "Commission", amount: @totals.commission }]
    + planner.current.topics()
      .map(topic => Line { item: topic.expense, amount: planner.prospects.fees_for(topic) })
  live columns = [
    data_table.column("item", "Item", sortable: false),
    data_table.column("amount", "Estimate", sortable: false, numeric: true),
  ]
  live table = data_table.table(@lines, line => line.item, @columns)

  <aside class="costs" class.doubtful={not planner.prospects.fits} aria-label="Estimate">
    <h2>"Estimated costs"</h2>
    <data_table.Table table={@table} label="Estimated costs" cards={false}/>
    <dl>
      <div><dt>"Costs in all"</dt><dd>{@totals.costs}</dd></div>
      <div><dt>"Expected sales"</dt><dd>{@totals.sales}</dd></div>
      <div class="proceeds"><dt>"Left for the estate"</dt><dd>{@totals.proceeds}</dd></div>
    </dl>
    if not planner.prospects.fits {
      <small>"These figures are for a plan that can’t be carried out as it stands."</small>
    } else if planner.prospects.plans.size > 1 {
      <small>
        "Each range covers the plans that are still possible, and narrows as you choose."
      </small>
    }
  </aside>
}
