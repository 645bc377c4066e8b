// A planner for selling the contents of a house, which works back from the day it has to be empty.
import widgets/tooltips
import ./costs { Costs }
import ./explanation { Explanation }
import ./facts { Facts }
import ./paragraph { Paragraph }
import ./planner
import ./standing { Standing }
import ./timeline { Timeline }

view Page() {
  <div class="page">
    <main class="sheet">
      <Facts/>
      <div class="plan">
        <Paragraph/>
        <Standing/>
        <Timeline/>
      </div>
      <Costs/>
    </main>
    if planner.question is some(question) { <Explanation question={question}/> }
    <tooltips.Tooltips/>
  </div>
}
