fn vents() -> List<Link> {
  rooms.map(room => Link { from: :outdoors, to: room, push: 0, ease: 100 })
}

test "a fan's air comes in through the room's own vents, and through its neighbor's" {
  fan = Link { from: :mill, to: :outdoors, push: 900, ease: 0 }
  door = Link { from: :store, to: :mill, push: 0, ease: 100 }
  pressures = solve(vents() + [fan, door])
  expect pressures.map(pressure => pressure.round()) == [-3.0, -6.0, 0.0, 0.0, 0.0, 0.0, 0.0]
  expect door.flow(pressures) == 300
}

test "any network balances, to within rounding" (extra: [(Space, Space, i16, u16)]) {
  links = vents() + extra.map(((from, to, push, ease)) => Link { from, to, push, ease })
  pressures = solve(links)
  for room in rooms {
    entering = links.filter(link => link.to == room).sum(link => link.flow(pressures))
    leaving = links.filter(link => link.from == room).sum(link => link.flow(pressures))
    expect 2 * (entering - leaving).abs()
      <= links.count(link => room == link.from or room == link.to)
  }
}
