const mother = Record((6, 140), (6, 180))
const father = Record((18, 220), (18, 260))

fn many_children() -> List<Record> {
  List.filled_by(200, seed => seed).flat_map(seed => brood(mother, father, seed))
}

test "two stacks in five come from each parent, and one in five is a blend" {
  children = many_children()
  expect 420 <= children.count(child => child.outer.thickness <= 148) <= 540
  expect 420 <= children.count(child => child.outer.thickness >= 212) <= 540
  expect 190 <= children.count(child => 172 <= child.outer.thickness <= 188) <= 290
}

test "the outer and inner stacks are inherited separately" {
  mixed =
    many_children().count(child => child.outer.thickness <= 148 and child.inner.thickness >= 252)
  expect 150 <= mixed <= 235
}

test "a line can drift beyond both parents, in either direction" {
  stacks = many_children().map(child => child.outer)
  expect stacks.map(stack => stack.thickness).min() == 132
  expect stacks.map(stack => stack.thickness).max() == 228
  expect stacks.map(stack => stack.count).min() == 4
  expect stacks.map(stack => stack.count).max() == 20
}
