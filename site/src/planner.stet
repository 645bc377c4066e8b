// The sheet that's on the table, which is saved in the browser, and what follows from it.
import locale
import storage
import time
import extra/undo
import ./days_off { DayOff, Listed }
import ./drag { Cause, Drag, Grip }
import ./marks { marks_for }
import ./offers { DayOffOffer, HandoverOffer, Question, picking, settling }
import ./options { Option, Topic }
import ./outlook { outlook_for }
import ./plan_dates { PlanDate }
import ./sheet { Fact, Sheet, Trade, sample_sheet }
import ./ways { Ways }

pub var today = local_today()
pub var history = undo.History<Sheet>.new()

// It's none unless the key is being held.
pub var drag: Drag? = none

// What the page is explaining. Asking changes nothing on the sheet.
pub var question: Question? = none

live saved = storage.slot("sheet", sample_sheet(@today), on.outside_change: catch_up())

pub live current = @saved.value
pub live estate = @current.estate
pub live choices = @current.choices
pub live possible = Ways(@estate)
pub live prospects = outlook_for(@choices, @possible)
pub live marked = marks_for(@current, @possible)

// If the storage is full, the unreadable text is still there after the sample has been changed.
pub live is_stand_in = @saved.is_unreadable and @current == sample_sheet(@today)

fn local_today() -> time.Date { locale.local_date(Clock.now()) else time.date(Clock.now()) }

// A page may be left open overnight. It looks on the minute, so as not to be late for midnight.
task follow_the_date {
  loop {
    await sleep(1m - Duration.from_ms(Clock.now().ms().floor_mod(1m.ms())))
    @today = local_today()
  }
}

// Timers stand still while a device sleeps.
task follow_the_date_on_waking {
  loop {
    await Window.wait_for(["visibilitychange", "focus"])
    @today = local_today()
  }
}

// Makes a change that Undo can take back. One that fails saves nothing.
fn change<E>(make_change: pure fn(edit Sheet) fails E, cause: Cause = :other) fails E {
  before = @saved.change(it => {
    unchanged = copy it
    make_change(edit it)
    unchanged
  })

  if @current == before { return }
  if not (@drag?.shares_step_with(cause) else false) { @history.record(before) }
  if edit @drag is some(drag) { drag.note_change(cause) }
}

fn restore(step: fn(edit Sheet) -> Bool) {
  end_drag()

  // A tab that was asleep may have missed another's change, and reading it clears the history.
  @saved.read_again()
  var restored = copy @current
  if step(edit restored) { @saved.set(restored) }
}

pub fn undo_change() { restore(it => @history.undo(edit it)) }

pub fn redo_change() { restore(it => @history.redo(edit it)) }

// After another tab's change, Undo would erase its work, and an open question may be out of date.
fn catch_up() {
  @history.clear()
  if edit @drag is some(drag) { drag.note_change(:other) }
  @question = none
}

pub fn touch(option: Option) {
  if @choices.has(option) {
    if @marked.clashes.has(option) { ask_about_clash() }
  } else if @possible.is_available(option, @choices) {
    agree(picking(option, @current))
  } else {
    @question = :why_not(option)
  }
}

pub fn ask_about_clash() { @question = :clash }

pub fn decline() {
  claim never uses Storage

  @question = none
}

pub fn agree(trade: Trade) {
  change(it => _ = it.accept(trade))
  @question = none
}

pub fn agree_to_wait(offer: HandoverOffer) {
  change(it => _ = it.accept_later(offer.handover, offer.trade))
  @question = none
}

pub fn agree_to_give_up(offer: DayOffOffer) {
  change(it => _ = it.accept_without(offer.listed, offer.trade))
  @question = none
}

// Takes the options that are pencilled in on the timeline.
pub fn settle_the_rest() { agree(settling(@prospects.drawn, @current)) }

pub fn reopen_all() { change(it => it.reopen_all()) }

pub fn reopen(topic: Topic) { change(it => it.reopen(topic)) }

pub fn set_facts(facts: [Fact]) {
  claim never uses Sheet.accept
  claim never uses Sheet.reopen
  claim never uses Sheet.reopen_all

  change(it => {
    for fact in facts { it.set_fact(fact) }
  })
}

pub fn move_handover(date: PlanDate) {
  claim never uses Storage.set except [set_facts]

  set_facts([:handover(date)])
}

pub fn begin_drag(grip: Grip) { @drag = Drag(grip) }

pub fn end_drag() { @drag = none }

pub fn drag_handover(date: PlanDate) {
  claim never uses Sheet.accept
  claim never uses Sheet.reopen
  claim never uses Sheet.reopen_all

  if date == @estate.handover { return }
  if edit @drag is some(drag) { drag.note_move() }
  change(it => it.set_fact(:handover(date)), cause: :drag)
}

pub fn move_start(date: PlanDate) {
  claim never uses Storage.set except [set_facts]

  set_facts([:start(date)])
}

// Adds the entry, or puts it in the place of the one that's listed.
pub fn save_entry(listed: Listed?, entry: DayOff) {
  claim never uses Sheet.accept
  claim never uses Sheet.reopen
  claim never uses Sheet.reopen_all

  change(it => if listed is some(was) { it.change_entry(was, entry) } else { it.add_entry(entry) })
}

pub fn remove_entry(listed: Listed) {
  claim never uses Sheet.accept
  claim never uses Sheet.reopen
  claim never uses Sheet.reopen_all

  change(it => it.remove_entry(listed))
}
