test scrub {
  "timed out after 30012ms"                        => "timed out after <n>"
  "balance -3.50, not 7."                          => "balance <n>, not <n>."
  "connect ECONNREFUSED 10.0.0.7:5432"             => "connect ECONNREFUSED <n>"
  "expired at 2027-01-06T10:15:00.123+01:00"       => "expired at <n>"
  "no order f47ac10b-58cc-4372-a567-0e02b2c3d479!" => "no order <id>!"
  "<Cart object at 0x7f3a2c>"                      => "<Cart object at <n>>"
  "shop.Cart@deadbeef in commit a94a8fe5"          => "shop.Cart@<n> in commit <n>"
  "can't open '/tmp/pytest-7/xkq/a.db'"            => "can't open '<temp path>'"
  "user17 has session k3Jd9sLq2x"                  => "user<n> has session <n>"
  "GET /orders/15/items   failed"                  => "GET /orders/<n>/items failed"
}

test "details that say what went wrong are kept" {
  message = each(
    "HTTP 503 from billing",
    "exit code: 137",
    `got {"statusCode":404}`,
    "[Errno 111] Connection refused",
    "no slot for April on Monday",
    "TS2345 in größe",
    "KeyError: 'price'",
    "can't open /etc/shop.conf",
  )
  expect scrub(message) == message
}

test "any two numbers give the same message" (first: Int, second: Int) {
  expect scrub("row {first} is locked") == scrub("row {second} is locked")
}

table DateFormat | text: Str {
  java           | "DAY MONTH 05 10:00:00 UTC 2027"
  http           | "DAY, 05 MONTH 2027 10:00:00 GMT"
  american       | "DAY, MONTH 5, 2027 at 10:00 HALF"
  british        | "DAY 5 MONTH."
}

test "any two dates in one format give the same message" {
  format = each(DateFormat.all).text
  size = each(3, 9)
  var found = Set<Text>()
  for day in "Monday Tuesday Wednesday Thursday Friday Saturday Sunday".words() {
    for month in (
      "January February March April May June July August September October November" + " December"
    ).words() {
      date = format.replace("DAY", day.first_bytes(size)).replace("MONTH", month.first_bytes(size))
      for half in ["AM", "PM"] { found.add(scrub(date.replace("HALF", half))) }
    }
  }

  expect found.size == 1
}

test "a message that gets no placeholder only loses its extra spaces" (text: Text) {
  scrubbed = scrub(text)
  if not scrubbed.has('<') { expect scrubbed.words().list() == text.words().list() }
}

test without_colors {
  "\u{1b}[1;31mred\u{1b}[0m m" => "red m"
  "#x1B[2mdim#x1B[22m"         => "dim"
  "cut\u{1b}"                  => "cut"
}
