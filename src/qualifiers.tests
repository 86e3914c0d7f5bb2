test "knows the built-in codes, which match as names do" {
  expect parse([]).get(each("U", "u", "UJ", "uJ", "\u{a0}U\u{200b}J")) == :nondetect
  expect parse([]).get(each("J", "j")) == :estimated
  expect parse([]).get(each("R", "r")) == :rejected
  expect parse([]).get(each("B", "JU", "U J", "J+", "none")) is none
}

test "an option gives a meaning to another code" {
  given = parse(["ub=U", " B = j", "D=None", "==none", "<=U", "X=r"])
  expect given.get(each("UB", "<", "U")) == :nondetect
  expect given.get("b") == :estimated
  expect given.get(each("D", "=")) == :plain
  expect given.get("X") == :rejected
  expect given.get("E") is none
}

test "refuses another meaning, or an empty code" {
  expect parse([each("B", "B=", "B=UJ", "B=D", "B=plain", "=U", " \u{200b}=U")]) fails Invalid {
    ..,
  }
}

test "refuses a built-in code, or one that's given twice, even with the same meaning" {
  expect parse([each("U=none", "u=U", "UJ=J", "r=none", "J\u{ad}=U")]) fails Invalid {
    problem: "that code is built in",
    ..,
  }

  expect parse(["B=J", each("B=J", "b =U")]) fails Invalid {
    problem: "that code already has a meaning",
    ..,
  }
}
