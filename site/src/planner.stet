// The sheet that's on the table, which is saved in the browser, and what follows from it.
import locale
import storage
import time
import ./estate { House, PlanDate }
import ./options { Option, Topic }
import ./outlook { outlook_for }
import ./sheet { Sheet, Trade, sample_sheet }
import ./trades { clashing }
import ./ways { Ways }

pub var today = local_today()

pub type Question = why_not(Option) | clash

// What the page is explaining. Asking changes nothing on the sheet.
pub var question: Question? = none

live saved = storage.slot("sheet", sample_sheet(@today))

pub live current = @saved.value
pub live estate = @current.estate
pub live choices = @current.choices
pub live possible = Ways(@estate)
pub live prospects = outlook_for(@choices, @possible)

pub live clashes =
  clashing(@choices, @possible).filter(choice => @current.topics().has(choice.topic()))

fn local_today() -> time.Date { locale.local_date(Clock.now()) else time.date(Clock.now()) }

// A page may be left open overnight.
task follow_the_date {
  loop {
    await sleep(1m)
    @today = local_today()
  }
}

// Picking an option is agreeing to give up the one on its own topic, and no other.
fn swap_for(wanted: [Option]) -> Trade {
  gives = @choices.filter(choice => wanted.any(option => option.topic() == choice.topic()))
  Trade { gives, takes: wanted }
}

pub fn touch(option: Option) {
  trade = swap_for([option])
  if not @saved.change(it => it.accept(trade)) { @question = :why_not(option) }
}

pub fn agree(trade: Trade) {
  if @saved.change(it => it.accept(trade)) { @question = none }
}

pub fn ask_about_clash() { @question = :clash }

pub fn decline() { @question = none }

pub fn reopen(topic: Topic) { @saved.change(it => it.reopen(topic)) }

pub fn agree_to_wait(handover: PlanDate, wanted: [Option]) {
  trade = swap_for(wanted)
  @saved.change(it => {
    var later = it
    later.estate.handover = handover
    if later.accept(trade) { it = later }
  })

  @question = none
}

pub fn move_handover(date: PlanDate) { @saved.change(it => it.estate.handover = date) }

pub fn move_start(date: PlanDate) { @saved.change(it => it.estate.start = date) }

pub fn describe_house(name: Str, house: House) {
  @saved.change(it => (it.name, it.estate.house) = (name, house))
}
