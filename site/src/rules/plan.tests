import ./fold { Fold }

const pleat = Move.fold(Fold { axis: :x, from: 3, to: 1 })

test "a full plan can replace a move, but not add one" {
  var plan = Plan(3, 1)
  plan.put(0, :unfold)
  plan.put(1, pleat)
  expect plan.slots == [some(:unfold), none, none]
  plan.put(0, pleat)
  plan.swap(0, 2)
  expect plan.slots == [none, none, some(pleat)]
  plan.remove(2)
  expect plan.move_count() == 0 and plan.has_room_at(1)
}

test "moves past the end or over the limit are dropped" {
  var plan = Plan(2, 1)
  plan.replace_with([none, none, some(pleat)])
  expect plan.slots == [none, none]
  plan.replace_with([some(pleat), some(:unfold)])
  expect plan.slots == [some(pleat), none]
}
