import ./estate { House }
import ./helpers { estate_until, options_of }

test "a trade leaves alone the choices that aren't in the way" {
  choices: List<Option> = [:venue(:online), :reserves(:few), :leftovers(:charity)]
  trades = trades_for([:catalogue(:roomfuls)], choices, Ways(estate_until(100)))
  expect trades.map(trade => given_up(trade, choices)) == [[:venue(:online), :reserves(:few)]]
}

test "no trade can widen the lane" {
  expect trades_for([:venue(:all_comers)], [:reserves(:few)], Ways(estate_until(100))).is_empty()
}

test "only the choice that needs notice clashes with an earlier handover" {
  choices: List<Option> = [:venue(:saleroom), :piano(:specialist), :reserves(:few)]
  expect clashing(choices, Ways(estate_until(33))).is_empty()
  expect clashing(choices, Ways(estate_until(26))) == [:piano(:specialist)]
  expect clashing(choices, Ways(estate_until(3))) == choices
}

// A plain model, from the other side: a choice clashes if it's the last straw for some of the
// others.
fn is_last_straw(choice: Option, choices: [Option], ways: Ways) -> Bool {
  var groups: List<List<Option>> = [[]]
  for other in choices { groups += groups.map(group => group + [other]) }
  groups.any(group => {
    ways.plans.any(plan => plan.has_all(group))
      and not ways.plans.any(plan => plan.has(choice) and plan.has_all(group))
  })
}

test "the marked choices are those that are a last straw" (plan: Plan, house: House, days: u8) {
  set_time_limit(120s)
  ways = Ways(estate_until(12 + days % 32, house: house))
  choices = options_of(plan)
  expected = choices.filter(choice => ways.plans.is_empty() or is_last_straw(choice, choices, ways))
  expect clashing(choices, ways) == expected
}
