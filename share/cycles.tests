pub fn cycle(text: Str) -> Cycle { parse(text) else panic("that isn't a cycle") }

fn remainder(turn: Turn, text: Str) -> Text { cycle(text).in_turns(cycle(text).position_of(turn)) }

test "a cycle can be a whole number, a decimal or a fraction" {
  expect parse(" 12 ") == Cycle { steps: 12 }
  expect parse(each("7.5", "7.500", "15/2", "60 / 8", "7 1/2"))
    == Cycle { steps: 15, steps_per_turn: 2 }
  expect parse(".25") == Cycle { steps: 1, steps_per_turn: 4 }
  expect parse("100000") == Cycle { steps: 100_000 }
}

test "anything else is refused, and never rounded" {
  expect parse(
    each(
      "",
      ".",
      "/",
      "0",
      "0/4",
      "4/0",
      "-3",
      "+3",
      "1e3",
      "7,5",
      "1 2",
      "1.2.3",
      "1/2/3",
      "1.5/2",
    )
  ) is none
  expect parse(
    each("100001", "3.3333", "1/1001", "99999999999999999999", "0.0000000000000000000001")
  ) is none
}

test "a cycle within the limits may be written with many digits" {
  expect parse(
    each("7.500000000000000000000000", "0000000000000000000007.5", "7500000000/1000000000")
  ) == Cycle { steps: 15, steps_per_turn: 2 }
  expect parse("1.001953125") == Cycle { steps: 513, steps_per_turn: 512 }
}

test "a number beyond the limits is still a number, and nothing else that's refused is" {
  expect is_number(
    each("100001", "3.3333", "3127/1081", "99999999999999999999", "3.33333333333333333333")
  )
  expect not is_number(
    each("", ".", "0", "0.0", "0/4", "4/0", "-3", "1e3", "1.2.3", "1/2/3", "7,5", "1.é0")
  )
}

test "a cycle is written exactly" {
  expect ["12", "15/2", "40/12", "2/3", "1.005"].map(text => cycle(text).length())
    == ["12", "7.5", "3 1/3", "2/3", "1.005"]
}

test "a cycle reads back as it was written" (steps: Steps, steps_per_turn: StepsPerTurn) {
  first = parse("{steps}/{steps_per_turn}")
  expect (first is none) == (steps > 100_000 * steps_per_turn)
  if first is some(found) {
    expect found.steps * steps_per_turn == steps * found.steps_per_turn
    expect parse(found.length()) == found
  }
}

test "no text makes the reader panic" (text: Text) { _ = parse(text) }

test "a position is the exact remainder, however many turns have gone by" {
  expect [remainder(0, "12"), remainder(11, "12"), remainder(12, "12"), remainder(41, "12")]
    == ["0", "11", "0", "5"]
  expect remainder(24, "7.5") == "1.5"
  expect remainder(999_997, "10/3") == "1/3"
}

test "one cycle divides another if it fits a whole number of times" {
  expect cycle("6").divides(cycle("12")) and cycle("2.5").divides(cycle(each("7.5", "10")))
  expect not cycle("12").divides(cycle("6")) and not cycle("5").divides(cycle("7.5"))
}
