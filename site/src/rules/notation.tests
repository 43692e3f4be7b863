expect read_plan(". FD u") == [none, some(:fold(Fold { axis: :x, from: 5, to: 3 })), some(:unfold)]
expect read_plan("FE AR é FDB") == [none, none, none, none]
expect describe(:fold(Fold { axis: :y, from: 0, to: 2 })) == "fold P onto R"

test "a plan reads back as it was written" (first: Move?, rest: List<Move?>) {
  slots = [first] + rest
  expect read_plan(write_plan(slots)) == slots
}
