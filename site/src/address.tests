test "any hours read back as they were written" {
  for from in 6 * 60..23 * 60 by 15 {
    for until in from + 15..=23 * 60 by 15 {
      value = Hours { from, until }
      expect HoursParameter.read("{HoursParameter { value }}")?.value == value
    }
  }
}

test "hours that the page couldn't have written are refused" {
  text =
    each("", "1100", "1500-1100", "1100-1100", "0500-0900", "1107-1200", "1075-1200", "1é1-1200")
  expect HoursParameter.read(text) is none
}

test "any chosen bars read back as they were written" (clicks: List<Band>) {
  var value = List<Band>()
  for band in clicks { value = bands.toggled(value, band) }
  expect BandsParameter.read("{BandsParameter { value }}")?.value == value
}

test "bars are read once each, and only if their chart has them" {
  expect "{BandsParameter.read("month-12.wind-1.month-12") else BandsParameter {}}"
    == "month-12.wind-1"
  expect BandsParameter.read(each("month-0", "month-13", "tide-1", "wind")) is none
}

test "any limit reads back as it was written" {
  expect "{LimitParameter { value: 8 * 60 }}" == "0800"
  for limit in 6 * 60..=23 * 60 + 45 by 15 {
    written = LimitParameter { value: limit }
    expect LimitParameter.read("{written}") == written
  }
}

test "a limit that the page couldn't have written is refused" {
  expect LimitParameter.read(
    each("800", "0807", "0545", "2400", "2500", "0775", "+800", "08:00", "0é0")
  ) is none
}

test "any allowance reads back as it was written" {
  written = AllowanceParameter { value: each(0, 5, 10, 15) }
  expect AllowanceParameter.read("{written}") == written
}

test "an allowance that the page couldn't have written is refused" {
  expect AllowanceParameter.read(each("", "7", "20", "-5", "+5", "010", "10.0", "ten")) is none
}
