expect parse("8:30") == 510
expect parse("23:59") == 1439
expect format(545) == "09:05"

test "a time reads back as it was written" (time: ClockTime) { expect parse(format(time)) == time }

test "text that isn't hours and minutes on the 24-hour clock isn't a time" {
  expect parse(each("", "8", ":30", "8:5", "24:00", "8:60", "-1:30", "4:30pm", "008:30")) is none
}

test "seconds round up to minutes, as far as a day" {
  expect [0, 1, 60, 61, 86_340, 86_341, 900_000].map(seconds => whole_minutes(seconds))
    == [0, 1, 1, 2, 1439, 1440, 1440]
}
