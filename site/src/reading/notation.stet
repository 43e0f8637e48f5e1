// How a reader writes the numbers and dates that could be taken two ways, such as 2.000 and 01/03.

pub data Notation { decimal_mark: Text, is_month_first: Bool }

pub const american = Notation { decimal_mark: ".", is_month_first: true }
