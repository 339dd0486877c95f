import ./plans { Plan }

test "the flows that are shown add up to each room's totals" (plan: Plan, day: Day) {
  view = AirView(plan.controls(), day)
  for RoomAir { room, in_m3_h, out_m3_h } in view.rooms {
    inward = view.flows.filter(flow => flow.to == room)
    outward = view.flows.filter(flow => flow.from == room)
    expect in_m3_h == inward.sum(flow => flow.m3_h) + outward.sum(flow => flow.back_m3_h)
    expect out_m3_h == outward.sum(flow => flow.m3_h) + inward.sum(flow => flow.back_m3_h)
    expect in_m3_h == out_m3_h
  }

  expect view.flows.all(flow => flow.m3_h >= flow.back_m3_h)
}
