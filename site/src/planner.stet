// The sheet that's on the table, which is saved in the browser, and what follows from it.
import locale
import storage
import time
import ./options { Option, Topic }
import ./sheet { Sheet, Trade, sample_sheet }
import ./ways { Ways }

pub var today = local_today()

live saved = storage.slot("sheet", sample_sheet(@today))

pub live current = @saved.value
pub live estate = @current.estate
pub live choices = @current.choices
pub live possible = Ways(@estate)

fn local_today() -> time.Date { locale.local_date(Clock.now()) else time.date(Clock.now()) }

// Picking an option is agreeing to give up the one on its own topic, and no other.
pub fn touch(option: Option) {
  gives = @choices.filter(choice => choice.topic() == option.topic())
  _ = @saved.change(it => it.accept(Trade { gives, takes: [option] }))
}

pub fn reopen(topic: Topic) { @saved.change(it => it.reopen(topic)) }
