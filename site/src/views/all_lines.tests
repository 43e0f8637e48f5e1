import test_tabs { css }
import ../report_steps { download_report }
import ../steps { worked_example }

with test_tabs

test "the table shows each line's sums" {
  set_time_limit(120s)
  tab = worked_example()
  rows =
    List.filled_by(6, i => tab.texts(css(".all-lines tbody tr:nth-child({i + 1}) > *")).join("|"))
  expect rows == [
    "A1 Green tea TEA|Short|73||73|68|−5|−10|58",
    "A2 Oat milk OAT|Short|48|+24|72|69|−3||69",
    "A2 Soy milk SOY|Over|36||36|39|+3||39",
    "A10 Saffron SAF · first counted 91, then 19|Over|17||17|19|+2||19",
    "B1 Green tea TEA|Over|24||24|26|+2||26",
    "C1 Caviar CAV|Uncounted|9||||||",
  ]
  expect not tab.overflows_horizontally(css(".all-lines"))
}

test "the download has the same sums, with the adjustments first" {
  set_time_limit(120s)
  report = download_report(worked_example())
  sums = "Shelf|SKU|Item|Result|Adjustment|Adjustment value|Records|Moved before|Expected|Counted|Difference|Moved after|On hand"
  expect report.headings.join("|") == "{sums}|Counted at|Notes|Counted by"
  expect report.columns(sums) == [
    "A10|SAF|Saffron|over|2|24.0000|17|0|17|19|2|0|19",
    "A1|TEA|Green tea|short|-3|-9.0000|73|0|73|68|-5|-10|58",
    "A2|OAT|Oat milk|short|||48|24|72|69|-3|0|69",
    "A2|SOY|Soy milk|over|||36|0|36|39|3|0|39",
    "B1|TEA|Green tea|over|||24|0|24|26|2|0|26",
    "C1|CAV|Caviar|uncounted|||9||||||",
  ]
  expect report.columns("Counted at")[0].starts_with("2027-03-01T09:30")
  expect report.columns("Notes")[1] == "A mix-up explains 2 of 5. Wrong shelf: 2 with TEA at B1."
}
