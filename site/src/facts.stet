// The facts that head the sheet. Each is a phrase that opens a small form, so nothing that's half
// typed reaches the plan.
import widgets/menus
import ./days
import ./days_off_editor { DaysOffPhrase }
import ./estate { House, HouseSize }
import ./in_hand { InvalidCount }
import ./plan_dates { PlanDate }
import ./planner
import ./sheet { Fact }

pub view Facts() {
  <div class="facts">
    <div class="headline" role="heading" aria-level="1">
      "{planner.current.name} must be empty by "
      <DatePhrase
        date={planner.estate.handover}
        meaning="The keys are handed over on"
        on.pick={planner.move_handover(value)}
      />
    </div>
    <div class="particulars">
      <menus.Popover class="plain phrase house" popup_label="The house">
        view label() { {describe(planner.estate.house)} }
        <HouseForm/>
      </menus.Popover>
      " We can begin on "
      <DatePhrase
        date={planner.estate.start}
        meaning="Work can begin on"
        on.pick={planner.move_start(value)}
      />
      " " <DaysOffPhrase/> " "
      <menus.Popover class="plain phrase in-hand" popup_label="Days in hand">
        view label() { {in_hand.summary(planner.current.days_in_hand)} }
        <InHandForm/>
      </menus.Popover>
    </div>
    if planner.estate.start < planner.today {
      <p class="stale">
        "That day has passed, and the plan still counts from it. "
        <button class="link" on.click={count_from_today()}>"Count from today"</button>
      </p>
    }
  </div>
}

fn count_from_today() {
  planner.move_start(planner.today)
  Window.focus_match(".particulars .unbroken .phrase", 0)
}

fn describe(house: House) -> Text {
  road = if house.has_narrow_lane { "down a narrow lane" } else { "on a wide road" }
  piano = if house.has_piano { "a piano" } else { "no piano" }
  "It’s {house.size.phrase} {road}, with {piano}."
}

view DatePhrase(date: PlanDate, meaning: Str, on.pick: PlanDate) {
  <span class="unbroken">
    <menus.Popover class="plain phrase" popup_label="Change the day">
      view label() {
        {days.long_name(date.day_number())}
        <span class.paper-only={date.year == planner.today.year}>" {date.year}"</span>
      }
      <DateForm key={date.day_number()} date={date} meaning={meaning} on.pick={on.pick(value)}/>
    </menus.Popover>
    "."
  </span>
}

view DateForm(date: PlanDate, meaning: Str, on.pick: PlanDate) {
  var draft: PlanDate? = date

  fn submit() {
    on.pick(@draft else return)
    menus.close_popover()
  }

  <form on.submit={submit()}>
    <label>{meaning} <input type="date" required value={edit @draft}/></label>
    <button class="primary">"Set the day"</button>
  </form>
}

// Only what's been edited here is kept and saved, since the rest may change while the form is open.
view HouseForm() {
  var name: Text? = none
  var size: HouseSize? = none
  var has_narrow_lane: Bool? = none
  var has_piano: Bool? = none
  live house = planner.estate.house
  live shown_name = @name else planner.current.name

  fn submit() {
    edits = [
      @name.map(it => Fact.name(it.trim())),
      @size.map(it => Fact.size(it)),
      @has_narrow_lane.map(it => Fact.has_narrow_lane(it)),
      @has_piano.map(it => Fact.has_piano(it)),
    ]
    planner.set_facts(edits.filter_map(it => it))
    menus.close_popover()
  }

  <form on.submit={submit()}>
    <label>"Name of the house" <input value={@shown_name} on.input={@name = value}/></label>
    <label>
      "Size"
      <select value={@size else @house.size} on.change={@size = value}>
        for choice in HouseSize.all { <option value={choice.name}>{choice.phrase}</option> }
      </select>
    </label>
    <label>
      <input
        type="checkbox"
        checked={@has_narrow_lane else @house.has_narrow_lane}
        on.change={@has_narrow_lane = checked}
      />
      "It’s down a narrow lane"
    </label>
    <label>
      <input
        type="checkbox"
        checked={@has_piano else @house.has_piano}
        on.change={@has_piano = checked}
      />
      "It has a piano"
    </label>
    <button class="primary" disabled={@shown_name.is_blank()}>"Save"</button>
  </form>
}

// The field is plain text, so that the page can say what's wrong with anything that's typed.
view InHandForm() {
  var typed: Text? = none
  var refusal: InvalidCount? = none

  fn submit() {
    if @typed is some(text) {
      count = in_hand.read_days(text) catch refusal {
        @refusal = refusal
        return
      }

      planner.set_facts([:days_in_hand(count)])
    }

    menus.close_popover()
  }

  <form on.submit={submit()}>
    <label>
      "Days to keep in hand, from 0 to {in_hand.most_in_hand}"
      <input
        inputmode="numeric"
        value={@typed else "{planner.current.days_in_hand}"}
        on.input={@typed = value}
      />
    </label>
    if @refusal is some(refusal) { <p class="alert danger" role="alert">{refusal.reason}</p> }
    <button class="primary">"Save"</button>
  </form>
}
