// The box that movements are pasted into. It's saved, and shared by the browser's tabs, since a
// forgotten shipment would look like a loss.
import storage
import ../language
import ../reading/box_memory { BoxMemory, LikelyReturn, PastedLog }
import ../reading/kept_marks { MarkedText }

// What's saved is the text, and the memory that it was edited from. The memory has two slots of its
// own, since that's where earlier releases left it.
live saved_text = storage.slot<Text>("pasted-log", "", area: :unsent)
live saved_marks = storage.slot("decimal-marks", MarkedText {}, area: :unsent)
live saved_returns = storage.slot("likely-returns", List<LikelyReturn>(), area: :unsent)
live saved_memory = BoxMemory { marked: @saved_marks.value, returns: @saved_returns.value }

pub type Contents = log(PastedLog) | unreadable(reason: Text)

pub live text = @saved_text.value

pub live contents = Contents.log(
  @saved_memory.recall(@text, language.notation.decimal_mark)
) catch error {
  Contents.unreadable(error.reason)
}

// Emptying the box ends a paste. While its text can't be split into rows, the memory stays as it
// was. No edit changes the likely returns.
pub fn retype(text: Str) {
  if text.is_blank() {
    remember(BoxMemory {})
  } else if @contents is :log(log) {
    @saved_marks.set(log.memory.marked)
  }

  @saved_text.set(text)
}

pub fn clear() { retype("") }

pub fn keep_leftover(leftover: BoxMemory) {
  remember(leftover)
  @saved_text.set(leftover.text())
}

// Another tab may have pasted rows without this one hearing.
pub fn read_again() { @saved_text.read_again() }

fn remember(memory: BoxMemory) {
  @saved_returns.set(memory.returns)
  @saved_marks.set(memory.marked)
}
