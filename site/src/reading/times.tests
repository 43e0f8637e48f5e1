import messages
import ./notation { american }

with Intl = messages.English { offset: -5h }

fn in_utc(text: Str) -> Text {
  time.format_ms(read_time(text, Date.of(2027, 3, 1), american))
}

test "there are many ways to write five past two" {
  text = each(
    "14:05",
    "2:05 PM",
    "2:05:00pm",
    "2027-03-01 14:05",
    "2027-03-01T14:05",
    "3/1/27, 2:05 PM",
    "01.03.2027 14:05",
    "2027-03-01T20:05:00+01:00",
  )
  expect in_utc(text) == "2027-03-01T19:05:00.000Z"
}

test "twelve o'clock comes before one" {
  expect in_utc("12:10 am") == "2027-03-01T05:10:00.000Z"
  expect in_utc("12:10 pm") == "2027-03-01T17:10:00.000Z"
}

test "a time that would have to be guessed is refused" {
  expect in_utc(
    each("", "2027-03-01", "noon", "25:00", "14:05 pm", "2/30/2027 9:00", "14:05 EST")
  ) fails Unreadable { .. }
  expect read_time("14:05", none, american) fails Unreadable { .. }
}
