// The lead's record of a sheet that was handed out to a counter, and what the counter hands in.
import json { Json }
import unicode
import ./item { Place }
import ./line { Line }
import ./movement { Count }

// This is random, so that it also tells a sheet from those of every other count.
pub type SheetId = Text

// Who is to count, and from which shelf to which.
pub data Assignment is Json { counter: Text, first_shelf: Text, last_shelf: Text }

pub type Stage = out | taken_back | brought_in

pub Stage is Json

// A count's sheets are numbered from 1, so that people can tell them apart.
pub data Handout is Json { number: Int, assignment: Assignment, stage: Stage }

// `found` has the lines that the counter added. A cell that's empty isn't in `counts`.
pub data FilledSheet is Json { id: SheetId, found: Set<Place>, counts: Map<Place, Count> }

pub table Fault | reason: Str {
  has_line      | "That found item has a line by now."
  too_early     | "It’s timed before the records were taken."
  too_late      | "It’s over two minutes ahead of this device’s clock."
}

pub data Unused { place: Place, count: Count, fault: Fault }

// What bringing a sheet in would do. `counted` and `empty` cover all its lines, with the found
// ones.
pub data Preview { handout: Handout, counted: Int, empty: Int, found: Int, unused: List<Unused> }

pub fn Assignment.has_name(self) -> Bool { not unicode.trim(@counter).is_empty() }

// Says whether a count of the line that was sent back has this counter's name.
pub fn Assignment.has_counted(self, line: Line) -> Bool {
  claim result
    == (line.first_count?.counter is some(first) and is_same_name(first, @counter)
      or line.second_count?.counter is some(second) and is_same_name(second, @counter))

  line.earlier_counts().any(count => count.counter is some(name) and is_same_name(name, @counter))
}

fn is_same_name(a: Str, b: Str) -> Bool { unicode.name_key(a) == unicode.name_key(b) }
