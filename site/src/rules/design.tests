import ./layout { drawn }

test "every flaw is named" {
  expect Design { name: "Hill", layout: drawn(["D..", "..."], back: ["..H"]) }.flaws() == []
  expect Design { name: each("", " \u{a0}"), layout: drawn(["D.h", "..."]) }.flaws()
    == [:blank_name]
  expect Design { name: "Hill", layout: drawn(["D__", "..."]) }.flaws() == [:no_customer]
  expect Design { name: "", layout: drawn(["D#.", "#.."]) }.flaws() == Flaw.all
}

test "a name's length is counted in characters" {
  expect Name.of("ë🚚".repeat(12)) is not none and Name.of("a".repeat(25)) is none
}
