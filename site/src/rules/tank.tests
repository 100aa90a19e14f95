import ./vector { at }

const lamp = Lamp { position: at(500.0, 300.0), hue: :rose, is_lit: true }
const bare = Tank { basin: Basin { width: 1000.0, height: 600.0 }, lamps: [lamp] }

test "a lamp's glow reaches 80 from it" {
  expect bare.is_empty_promise(at(579.0, 300.0), :rose)
  expect not bare.is_empty_promise(at(581.0, 300.0), :rose)
}

test "a treat stays in its lamp's glow for four seconds, and then it's gone" {
  var tank = copy bare
  tank.scatter(24)
  for _ in 0..119 {
    tank.settle()
    expect tank.crumbs.count(crumb => is_in_glow(crumb.position, lamp)) == 24
    expect not tank.is_empty_promise(lamp.position, :rose)
  }

  for _ in 0..2 { tank.settle() }
  expect tank.crumbs.is_empty() and tank.is_empty_promise(lamp.position, :rose)
}

test "food that a lamp has been dragged away from no longer keeps its promise" {
  var tank = copy bare
  tank.scatter(24)
  tank.lamps[0].position = at(600.0, 300.0)
  expect tank.is_empty_promise(at(600.0, 300.0), :rose)
}

test "a fish takes one crumb at a time, of a color that it wants, from less than 16 away" {
  var tank = copy bare
  tank.scatter(2)
  expect tank.take_crumb(at(517.0, 300.0), _ => true) is none
  expect tank.take_crumb(at(515.0, 300.0), hue => hue == :mint) is none
  expect tank.take_crumb(at(515.0, 300.0), hue => hue == :rose) == :rose
  expect tank.crumbs.size == 1
}
