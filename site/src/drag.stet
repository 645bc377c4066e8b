// A drag of the key along the strip. It lasts until the key is let go, or until Undo or Redo. Its
// moves share one of Undo's steps, so long as no other change comes between them.
import ./axis { Axis }
import ./plan_dates { PlanDate, plan_date }

// A press that goes fewer pixels than this along the strip is a tap, and not a drag.
const least_drag = 8.0

// Where the key was pressed, and how the strip stood then.
pub data Grip { pointer: Int, x: F64, y: F64, handover: Int, axis: Axis }

type Stage =
  | pressed     // It may yet be only a tap.
  | needs_step  // Its next move begins a new step.
  | has_step    // The newest step is its own, and its next move joins that.

pub type Drag { pub readonly grip: Grip, stage: Stage }

pub fn Drag.new(grip: Grip) -> Drag { Drag { grip, stage: :pressed } }

// The day that the key has been dragged to, with the pointer here. It's none for what may be a tap
// or a scroll, and for a day that no plan can have.
pub fn Drag.date_at(self, x: F64, y: F64, strip_width: F64) -> PlanDate? {
  (across, down) = (x - @grip.x, y - @grip.y)
  if @stage == :pressed and across.abs() < max(least_drag, down.abs()) { return none }
  size = @grip.axis.size()
  shift = (across / strip_width * F64(size)).round().to_int_clamped(-size, size)
  plan_date((@grip.handover + shift).clamp(@grip.axis.first, @grip.axis.last))
}

pub fn Drag.note_move(edit self) {
  if @stage == :pressed { @stage = :needs_step }
}

// What changed the sheet.
pub type Cause = drag | other

pub fn Drag.note_change(edit self, cause: Cause) {
  if @stage != :pressed {
    @stage = if cause == :drag { :has_step } else { :needs_step }
  }
}

// Whether such a change belongs to Undo's newest step, and so needs none of its own.
pub fn Drag.shares_step_with(self, cause: Cause) -> Bool { cause == :drag and @stage == :has_step }
