// How dates are written, wherever the page has one.
import test_tabs { css, open_tab }
import ./estate { Estate }
import ./helpers { estate_until, march, march_date, online_plan }
import ./plans { Plan }
import ./steps { store_plan }

with test_tabs

// The dates such as "Friday 2 April" in a text, as a reader would take them in 2027.
fn dates_in(text: Str) -> List<(Text, time.Date)> {
  weekdays = [1, 2, 3, 4, 5, 6, 7].map(day => format("%A", day))
  months = List.filled_by(12, month => format("%B", month * 31))
  spaced = text.replace(",", " ,").replace(".", " .") + " ."
  words = spaced.words().list()
  var found = List<(Text, time.Date)>()
  for at, word in words {
    if not weekdays.has(word) { continue }
    day = words[at + 1].to_int() else continue
    month = months.find(words[at + 2]) else continue
    year = words[at + 3].to_int()
    name = words[at..at + if year is none { 3 } else { 4 }].join(" ")
    found.push((name, time.Date { year: year else 2027, month: month + 1, day }))
  }

  found
}

test "every date that's written out has its year, unless that's this year" {
  set_time_limit(120s)
  tab = open_tab("/")
  plan = Plan { ..online_plan, venue: :saleroom }

  // These plans are in last year, across each New Year, in this year and in the next.
  for handover in [-200, -57, 33, 306, 320, 500] {
    // With 10 days, the plan clashes, and the dialog has two more dates.
    for (length, count) in [(40, 4), (10, 6)] {
      start = march_date(handover - length)
      store_plan(tab, plan, Estate { ..estate_until(handover), start })
      if tab.is_disabled("Print") { tab.click("See what has to give") }
      dates = dates_in(tab.texts(css(".sheet, dialog")).join(" "))
      expect dates.size == count
      for at, (name, date) in dates {
        // The dialog's last date is the later handover, which can't have passed.
        if at == 5 and handover < 0 {
          expect date.day_number() == march(1)
        } else {
          expect (date.day_number() - march(handover)).abs() <= 40
        }

        expect name == format("%A %-d %B %Y", date.day_number()).replace(" 2027", "")
      }
    }
  }
}
