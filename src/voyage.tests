import ./samples { coastal, crossing, local, window }

test "sailing time allows for the clocks" {
  expect crossing("0", "2027-03-01 17:00", "+1", "2027-03-02 08:00").sailing_minutes(0) == 14 * 60
  expect crossing("+5:30", "2027-03-01 17:00", "+4", "2027-03-02 08:01").sailing_minutes(0) == 991
}

test "a short hop over the date line can arrive the day before it left" {
  expect crossing("+13", "2027-03-02 06:00", "-11", "2027-03-01 12:00").sailing_minutes(0) == 360
  expect crossing("-11", "2027-03-01 06:00", "+13", "2027-03-02 12:00").sailing_minutes(0) == 360
  expect crossing("-11", "2027-03-01 06:00", "+13", "2027-03-01 12:00").sailing_minutes(0) == -1080
}

test "a leap day is sailed too" {
  expect crossing("0", "2028-02-28 12:00", "0", "2028-03-01 12:00").sailing_minutes(0) == 2880
}

test "only the ports between the ends have a stay" {
  expect [0, 1, 2, 3].map(port => coastal().stay_minutes(port)) == [none, 540, 540, none]
}

test "a window includes both its ends, and may span midnight" {
  windows = [window("6-9"), window("23:00 - 01:00")]
  inside = each("06:00", "09:00", "23:00", "00:00", "01:00")
  outside = each("05:59", "09:01", "22:59", "01:01")
  expect permits(windows, local("2027-03-01 {inside}").minutes)
  expect not permits(windows, local("2027-03-01 {outside}").minutes)
  expect permits([], local("2027-03-01 {outside}").minutes)
}

test "every one of a port's windows counts" {
  windows = ["1-2", "5-6", "9-10", "13-14", "17-18"].map(text => window(text))
  for hours in 0..24 {
    expect permits(windows, hours * 60 + 30) == [1, 5, 9, 13, 17].has(hours)
  }
}

test "a window that closes as it opens is one minute long, before 1970 too" {
  date = each("2027-03-01", "1969-12-31")
  expect permits([window("6-6")], local("{date} 06:00").minutes)
  expect not permits([window("6-6")], local("{date} {each("05:59", "06:01")}").minutes)
}
