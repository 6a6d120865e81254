import ./samples { guest_who, said }

test "readers are grouped by the reply that drew them, or that put them off" {
  boast = said(:tradition, :towels)
  readers = [
    guest_who(:minds, reluctance: -5, id: 1),
    guest_who(:loves, id: 2),
    guest_who(:loathes, id: 3),
    guest_who(:loves, id: 4),
    guest_who(:likes, reluctance: 9, id: 5),
  ]
  week = Week(1, [boast], [], readers)
  expect drawn(week) == [
    Crowd { reason: boast, guests: [readers[1], readers[3]] },
    Crowd { reason: none, guests: [readers[0]] },
  ]
  expect repelled(week) == [Crowd { reason: boast, guests: [readers[2]] }]
}
