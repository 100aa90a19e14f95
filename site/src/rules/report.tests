import ./aquarium { new_season }
import ./keeper
import ./show { Show }

expect [0, 99, 100, 159, 160, 189, 190, 200].map(stars) == [0, 0, 1, 1, 2, 2, 3, 3]

test "the leaders of a lamp are counted apart from the others" {
  var season = new_season(:gala, 1)
  keeper.drill(edit season, :amber, 50, 3)
  keeper.drill(edit season, :rose, 50, 2)
  season.sleep()
  expect season.net(199)
  season.feed(199, :amber)
  expect leaders(season, :amber) == Leaders { hue: :amber, count: 4, strength: 80, unrewarded: 3 }
  expect leaders(season, :mint) == Leaders { hue: :mint, count: 0, strength: 0, unrewarded: 0 }
}

fn tally_of(hoops_taken: [Int]) -> Tally {
  hoops = Show.matinee.hoops()
  var tally = Tally(hoops, hoops_taken.size)
  for fish, taken in hoops_taken {
    for hoop in hoops[..taken] {
      tally.watch(fish, hoop.center - hoop.facing, hoop.center + hoop.facing)
    }
  }

  tally
}

expect worst_loss(tally_of([0, 1, 1, 2, 3, 3, 3])) == Loss { hoop: 2, count: 2 }
expect worst_loss(tally_of([3, 3])) is none
