import server/scenarios
import ./command { check_card, check_refusal, mistake_in }
import ./plan { parse }
import ./sample_plans {
  grey_crag_card, grey_crag_with_escapes, plan_with, short_plan, usual_bracket, usual_escapes,
  usual_top,
}

test "a comma between digits doesn't end a field" with scenarios {
  check_refusal(
    short_plan.replace("2 km", "2,4 km"),
    "line 4: write numbers without commas, as in 2.4 or 1200",
  )
  check_refusal(
    "{short_plan}dark 17:00, spare 1,5 min\n",
    `line 5: expected whole minutes under a day, such as 15 min, not "1,5 min"`,
  )
}

test "minutes may have any space before their unit that a distance may" {
  text = plan_with(["rest 15 min\nspare 10 min\ndark 17:00", "spare 30 min"])
  space = each("", "\t", "\u{a0}", "\u{1680}", "\u{2009}", "\u{202f}", "\u{3000}", " \u{a0} ")
  expect parse(text.replace(" min", "{space}min").replace(" km", "{space}km")) == parse(text)
}

test "a no-break space may come before min" with scenarios {
  input = grey_crag_with_escapes()
    .replace("17:50", "17:50, spare 30\u{202f}min")
    .replace("spare 10 min", "spare 10\u{a0}min")
    .replace("15 min", "15\u{a0}min")
  top = usual_top.replace(
    usual_bracket,
    "(last bus 16:45, 10 min spare)\n(dark 17:50, 30 min spare)",
  )

  // Dark's 30 minutes bring each time for Mill inn forward by 20.
  escapes = usual_escapes
    .replace("Last chance 15:37", "Last chance 15:17")
    .replace("after 15:08", "after 14:48")
    .replace("Last chance 16:27", "Last chance 16:07")
    .replace("Be there by 17:40", "Be there by 17:20")
  check_card(input, grey_crag_card(top, escapes))
}

test "a dark line has to begin with its time" {
  text = each("", "17,00", "17:00 spare 30 min", "spare 30 min, 17:00")
  expect mistake_in("{short_plan}dark {text}")
    == "line 5: expected a time such as 16:45, not \"{text}\""
}

test "a dark line takes one spare field, and no other" {
  (written, unwanted) = each(
    (" bus 17:30", "bus 17:30"),
    (" 30 min", "30 min"),
    ("30 min", "30 min"),
    (" spares 30 min", "spares 30 min"),
    (" Spare 30 min", "Spare 30 min"),
    (" spare 0 min, spare 0 min", "spare 0 min"),
    (" spare 30 min, spare more", "spare more"),
    (" spare 30 min, in the woods", "in the woods"),
    (" in the woods, spare 30 min", "in the woods"),
    (" in  the  woods ", "in  the  woods"),
    (" in the woods, spare more", "in the woods"),
    ("", ""),
  )

  expect mistake_in("{short_plan}dark 17:00,{written}")
    == "line 5: \"{unwanted}\" doesn't belong on this line, or is given twice"
}

test "dark's spare minutes are read, or refused, just as a spare line's are" {
  minutes = each("0", "30", "419", "420", "1439", "1440", "-5", "1.5", "1,5", "ten", "")
  field = "spare{each(" ", "\u{a0}\t")}{minutes}{each(" min", "min", "\u{a0}min", " h", "")}"
  as_field = "{short_plan}dark 16:00{each(", ", ",", " ,\t")}{field}"
  as_line = "{short_plan}{field}\ndark 16:00"
  expect mistake_in(as_field) == mistake_in(as_line)
  if mistake_in(as_line) == "no mistake" {
    expect parse(as_field).deadline.time == parse(as_line).deadline.time
  }
}

test "a plan with a mistake in dark's spare minutes prints no card" with scenarios {
  (written, message) = each(
    (
      "17:00, spare half an hour",
      `line 2: expected whole minutes under a day, such as 15 min, not "half an hour"`,
    ),
    (
      "17:00, spare 30 min, spare 20 min",
      `line 2: "spare 20 min" doesn't belong on this line, or is given twice`,
    ),
    ("09:00, spare 30 min", "the deadline isn't after the start. Times are on the 24-hour clock"),
  )

  input = "walker Ann, 4 km/h\ndark {written}\nstart Car park, 08:30\nsection Inn, 5 km, up 200 m"
  check_refusal(input, message)
}

expect mistake_in("bus 17:00, spare 5 min")
  == `line 1: expected a time such as 16:45, not "17:00, spare 5 min"`
