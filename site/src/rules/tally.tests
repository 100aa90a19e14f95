import ./vector { at }

fn three_hoops() -> Tally {
  Tally(List.filled_by(3, i => Hoop { center: at(100.0 * F64(i), 0.0), facing: at(1.0, 0.0) }), 4)
}

fn swim_through(edit tally: Tally, fish: Size, hoops: [Int]) {
  for hoop in hoops {
    x = 100.0 * F64(hoop)
    tally.watch(fish, at(x - 2.0, 0.0), at(x + 2.0, 0.0))
  }
}

test "only a fish that takes every hoop in order counts, and it counts once" {
  var tally = three_hoops()
  swim_through(edit tally, 0, [0, 1, 2, 0, 1, 2, 2])
  swim_through(edit tally, 1, [0, 2])
  swim_through(edit tally, 2, [2, 1, 0])
  swim_through(edit tally, 3, [0, 2, 1])
  expect [1, 2, 3].map(count => tally.through(count)) == [4, 2, 1]
  expect tally.total() == 1
}

type HoopNumber = Int where 0 <= it <= 2

test "a fish counts just when its hoops include the first, then the second, then the third" (
  taken: List<HoopNumber>,
) {
  var tally = three_hoops()
  swim_through(edit tally, 1, taken.map(hoop => Int(hoop)))
  first = taken.find(0) else taken.size
  last = taken.find_last_where(hoop => hoop == 2) else 0
  is_in_order = first < last and taken[first..last].has(1)
  expect tally.total() == if is_in_order { 1 } else { 0 }
}
