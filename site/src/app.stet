// A planner for selling the contents of a house, which works back from the day it has to be empty.
import widgets/tooltips
import ./costs { Costs }
import ./days
import ./explanation { Explanation }
import ./paragraph { Paragraph }
import ./planner

view Page() {
  <div class="page">
    <main class="sheet">
      <h1>
        "{planner.current.name} must be empty by {days.long_name(planner.estate.handover_day())}."
      </h1>
      <div class="plan"><Paragraph/></div>
      <Costs/>
    </main>
    if planner.asking_about is some(option) { <Explanation option={option}/> }
    <tooltips.Tooltips/>
  </div>
}
