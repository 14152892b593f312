test "each kind of line" {
  expect parse("install ann north 12") == :commit(:install("ann", "north", 12))
  expect parse("update ann 9223372036854775807") == :commit(:update("ann", Int.max_value()))
  expect parse("correct ann 0") == :commit(:correct("ann", 0))
  expect parse("move ann südstadt") == :commit(:move("ann", "südstadt"))
  expect parse("reset north") == :commit(:reset("north"))
  expect parse("close north jan") == :commit(:close("north", "jan"))
  expect parse("forget north jan") == :commit(:forget("north", "jan"))
  expect parse("limit 1") == :commit(:limit(1))
  expect parse("limit 9223372036854775807") == :commit(:limit(Int.max_value()))
  expect parse("read usage ann") == :read(:usage("ann"))
  expect parse("read total north") == :read(:total("north"))
  expect parse("read usage ann jan") == :closed_usage("ann", "jan")
  expect parse("read total north jan") == :read(:closed_total("north", "jan"))
  expect parse("read bills north jan") == :bills("north", "jan")
  expect parse("read periods north") == :periods("north")
  expect parse("report") == :report
}

test "spaces and comments are skipped" {
  expect parse(each("", " \t\r", "# update ann 1")) is none
  expect parse(" update\tflat#2  7 # by hand\r") == :commit(:update("flat#2", 7))
}

test "a figure is a whole number that isn't negative, and fits" {
  figure = each("-1", "+1", "1.5", "1e3", "ten", "9223372036854775808", "99999999999999999999")
  expect parse("update ann {figure}") fails :bad_figure
}

test "a limit is one whole number that's at least 1, and fits" {
  rest = each("", "# 5", "5 6", "0", "00", "-1", "+1", "1.5", "1,000", "ten", "9223372036854775808")
  expect parse("limit {rest}") fails :bad_limit
}

test "a mistake says what was expected" {
  expect parse("install ann 12") fails :bad_install
  expect parse("update ann 1 2") fails :bad_update
  expect parse("correct ann") fails :bad_correct
  expect parse("move ann") fails :bad_move
  expect parse("reset") fails :bad_reset
  expect parse("close north") fails :bad_close
  expect parse("forget north jan feb") fails :bad_forget
  expect parse("read ann") fails :bad_read
  expect parse("read usage") fails :bad_usage
  expect parse("read total north jan feb") fails :bad_total
  expect parse("read bills north") fails :bad_bills
  expect parse("read periods north jan") fails :bad_periods
  expect parse("report north") fails :bad_report
  expect parse("Update ann 1") fails :unknown_command
  expect parse(each("\rreport", "report\r ", "report\r\r", "# a\rb\r")) fails :stray_cr
  expect parse([0xff]) fails :not_utf8
  expect parse("reset \u{1b}[2J") fails :unprintable
}
