fn flies(season: Str, date: Str) -> Bool {
  (parse(season) else panic("that's a season")).includes(
    time.Date.parse(date) else panic("that's a date")
  )
}

test flies {
  "04-01..06-30", "2027-03-31"               => false
  "04-01..06-30", "2027-04-01"               => true
  "04-01..06-30", "2027-06-30"               => true
  "04-01..06-30", "2027-07-01"               => false
  "04-01..06-30", "9999-05-01"               => true
  "05-05..05-05", "2027-05-05"               => true
  "05-05..05-05", "2027-05-06"               => false
  "04-15..06-15; 07-15..09-15", "2027-07-01" => false
  "04-15..06-15; 07-15..09-15", "2027-08-01" => true
  "11-01..02-29", "2027-01-08"               => true
  "11-01..02-29", "2028-02-29"               => true
  "11-01..02-29", "2027-03-01"               => false
  "11-01..02-29", "2027-10-31"               => false
}

test "what isn't a season is refused" {
  expect parse(each("", "04-01", "04-01..", "04-31..05-01", "13-01..05-01", "April..May")) is none
}

test "a season is shown in words" {
  season = parse("04-15..06-01;12-31..01-01") else panic("that's a season")
  expect "{season}" == "15 April to 1 June and 31 December to 1 January"
}
