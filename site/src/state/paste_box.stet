// The box that movements are pasted into, which is saved in the browser and shared by its tabs.
import storage
import ../reading/kept_marks { MarkedText }
import ../reading/movement_log { LikelyReturn, MovementLog }

// Rows that haven't been added are saved too, since a forgotten shipment would look like a loss.
live saved_log = storage.slot<Text>("pasted-log", "", area: :unsent)

// These go with the rows, since the positive shipments that gave them away may have left the box.
live saved_returns = storage.slot("likely-returns", List<LikelyReturn>(), area: :unsent)

// So do the rows' decimal marks. These are for the box as it was before its last edit.
live saved_marks = storage.slot("decimal-marks", MarkedText {}, area: :unsent)

pub live text = @saved_log.value
pub live likely_returns = @saved_returns.value
pub live earlier_log = @saved_marks.value

pub fn read_again() { @saved_log.read_again() }

// Emptying the box ends a paste.
pub fn set_text(text: Str) {
  @saved_log.set(text)
  if text.is_blank() {
    @saved_returns.set([])
    @saved_marks.set(MarkedText {})
  }
}

pub fn keep_marks(marked: MarkedText) { @saved_marks.set(marked) }

pub fn keep_leftover(log: MovementLog) {
  @saved_returns.set(log.returns)
  keep_marks(log.leftover)
  @saved_log.set(log.leftover.text)
}
