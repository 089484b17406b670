import ./samples { local }

test "a time of day can be typed in several ways" {
  expect read_time_of_day(each("08:30", "8:30", "0830", "830")) == 510
  expect read_time_of_day("8") == 480 and read_time_of_day("23:59") == 1439
  expect read_time_of_day(each("", "24:00", "8:60", "8:5", ":30", "123:00", "-1", "8am", "00830"))
    is none
}

test "a date or a time of day alone keeps the other" {
  start = local("2027-03-01 17:00")
  expect start.amended("0930") == local("2027-03-01 09:30")
  expect start.amended("2028-02-29") == local("2028-02-29 17:00")
  expect start.amended("2027-04-02  6:15") == local("2027-04-02 06:15")
  expect start.amended(each("", "2027-02-29", "2027-03-01 25:00", "soon")) is none
}

test "the calendar runs from year 1 to year 9998" {
  expect "{local("0001-01-01 00:00")}" == "0001-01-01 00:00"
  expect "{local("9998-12-31 23:59")}" == "9998-12-31 23:59"
  expect LocalTime.read(each("0000-12-31 23:59", "9999-01-01 00:00")) is none
}

test "offsets are read with their sign" {
  expect Offset.read("-9:30")?.minutes == -570 and Offset.read("-0:30")?.minutes == -30
  expect Offset.read(each("+14", "14", "+1400"))?.minutes == 840
  expect Offset.read(each("", "-", "+14:01", "-13", "+-3", "--3", "5.5")) is none
}

test "times and offsets read back as they're written" (moment: LocalTime, offset: Offset) {
  expect LocalTime.read("{moment}") == moment and Offset.read("{offset}") == offset
}

test "a date reads back as it's written" (date: Date) { expect Date.read("{date}") == date }

test "a reading in UTC agrees with the library's" (moment: LocalTime, offset: Offset) {
  expected = time.parse("{moment}:00{offset}".replace(" ", "T")) else panic("that's RFC 3339")
  expect moment.to_utc(offset) * 60 == expected.seconds()
}

expect date_text(local("2027-03-01 17:00").minutes) == "Mon 01 Mar 2027"
expect date_text(local("1969-12-31 23:59").minutes) == "Wed 31 Dec 1969"
expect [0, 45, 540, 8045, -90].map(n => duration_text(n)) == ["0m", "45m", "9h", "134h05", "-1h30"]

test "a length of time reads back as it's written" (minutes: u32) {
  expect read_duration(duration_text(minutes)) == Int(minutes)
}

test "a length of time needs its unit, and two digits for minutes after hours" {
  expect read_duration(each("1h30", "01h30", "90m")) == 90 and read_duration("8h00") == 480
  expect read_duration(each("", "8", "8x", "h", "m", "h30", "7h5", "7h60", "7h030", "7h30m"))
    is none
  expect read_duration(each("-1h", "+1h", "7h-5", "1.5h", "8 h", "999999999999999999h")) is none
}
