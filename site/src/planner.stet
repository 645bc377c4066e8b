// The sheet that's on the table, which is saved in the browser, and what follows from it.
import locale
import storage
import time
import ./estate { PlanDate }
import ./options { Option, Topic }
import ./outlook { outlook_for }
import ./sheet { Sheet, Trade, sample_sheet }
import ./ways { Ways }

pub var today = local_today()

// The struck-through option that's being explained.
pub var asking_about: Option? = none

live saved = storage.slot("sheet", sample_sheet(@today))

pub live current = @saved.value
pub live estate = @current.estate
pub live choices = @current.choices
pub live possible = Ways(@estate)
pub live prospects = outlook_for(@choices, @possible)

fn local_today() -> time.Date { locale.local_date(Clock.now()) else time.date(Clock.now()) }

// Picking an option is agreeing to give up the one on its own topic, and no other.
fn swap_for(wanted: [Option]) -> Trade {
  gives = @choices.filter(choice => wanted.any(option => option.topic() == choice.topic()))
  Trade { gives, takes: wanted }
}

pub fn touch(option: Option) {
  trade = swap_for([option])
  if not @saved.change(it => it.accept(trade)) { @asking_about = option }
}

pub fn agree(trade: Trade) {
  if @saved.change(it => it.accept(trade)) { @asking_about = none }
}

pub fn decline() { @asking_about = none }

pub fn reopen(topic: Topic) { @saved.change(it => it.reopen(topic)) }

pub fn agree_to_wait(handover: PlanDate, wanted: [Option]) {
  trade = swap_for(wanted)
  @saved.change(it => {
    var later = it
    later.estate.handover = handover
    if later.accept(trade) { it = later }
  })

  @asking_about = none
}
