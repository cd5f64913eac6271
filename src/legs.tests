fn read_back(text: Str) -> Text { itinerary_text(parse_itinerary(text)) }

expect read_back(" lhr 21:15  SIN 10:10+1/SIN 11:50+1 YSSY 19:30+1")
  == "LHR 21:15 SIN 10:10+1 / SIN 11:50+1 YSSY 19:30+1"

expect parse_itinerary("AKL 00:30 RAR 23:50-1")[0].arrives == -10
expect read_back("") fails :not_a_leg(_)
expect read_back("LHR 10:00 JFK") fails :not_a_leg(_)
expect read_back("LHR 10:00 JFK 18:00 /") fails :not_a_leg(_)
expect read_back("LONDON 10:00 JFK 18:00") fails :not_a_station("LONDON")
expect read_back("LHR 10:00 JFK 18:00 / EWR 19:00 BOS 20:00") fails :not_connected(_, _)

test "times that can't be read" {
  time = each("24:00", "9:00", "10:60", "10:001", "10:00+", "10:00:30", "10:00+9999999999", "10:0é")
  expect read_back("LHR {time} JFK 18:00") fails :not_a_time(_)
}

test "a time reads back as it was written" (minute: i32) {
  expect calendar.parse_time(calendar.time_text(minute)) == Int(minute)
}

type Digits = List<u8> where it.size <= 4

// A mark that's written in any other way may not be a count of days.
test "a time is read only if it's written as it would be printed" (digits: Digits) {
  mark = each("+", "-") + digits.map(digit => "{digit % 10}").join("")
  if calendar.parse_time("10:00{mark}") is some(minute) {
    expect calendar.time_text(minute) == if mark is "+0" | "-0" { "10:00" } else { "10:00{mark}" }
  }
}
