// What the browser's first language says of numbers and dates. `locale` can't tell that, since it
// follows the page's language, which is English.
import browser
import ./reading/notation { Notation, american }

pub var notation = notation_of(navigator.language)

fn notation_of(language: Str) -> Notation {
  // A browser that's been given no language may have a malformed tag, such as "en-US@posix".
  numbers = NumberFormat(language, numbering_system: "latn") catch _ { return american }

  // A date that begins with its year doesn't show how a Swede writes 1/3, but "1 mars" does.
  in_digits = date_parts(language, "numeric")
  parts = if in_digits.first() == "year" { date_parts(language, "long") } else { in_digits }
  Notation {
    decimal_mark: if numbers.format(1.5).has(',') { "," } else { "." },
    is_month_first: parts.first_where(part => part != "year") == "month",
  }
}

fn date_parts(language: Str, month_style: Str) -> List<Text> {
  DateTimeFormat(language, year: "numeric", month: month_style, day: "numeric")
    .format_to_parts(0)
    .map(part => part.type)
    .filter(kind => kind is "year" | "month" | "day")
}
