// A stack of single patches, of which only the first is on the outside.
fn stack(layers: Int) -> List<Contact> {
  List.filled_by(layers, layer => {
    against = [layer - 1, layer + 1].filter(other => 0 <= other < layers)
    Contact { against, is_outside: layer == 0, drag: 500 }
  })
}

// A strip of cloth, of which only the first patch is on the outside.
fn strip(length: Int) -> List<Contact> {
  stack(length).map(contact => Contact { ..contact, beside: contact.against, against: [] })
}

// One moment in still air, with the first patches placed like this and the rest right under.
fn dipped(dyes: [Dye], contacts: [Contact], squeezes: u8, first: [Immersion] = []) -> List<Dye> {
  immersions = List.filled_by(dyes.size, patch => first.get(patch) else :under(full_strength))
  soaked(dyes, contacts, immersions, squeezes, List<Breeze>.filled(dyes.size, 0))
}

fn greens_after(moments: Int, contacts: [Contact], squeezes: u8 = 0) -> List<Int> {
  var dyes = List.filled(contacts.size, Dye {})
  for _ in 0..moments { dyes = dipped(dyes, contacts, squeezes) }
  dyes.map(dye => Int(dye.green))
}

test "dye moves one patch at a time" {
  expect greens_after(1, strip(4)) == [2500, 0, 0, 0]
  expect greens_after(2, strip(4)) == [4375, 500, 0, 0]
}

test "dye fades as it seeps inward, and faster through layers than along the weave" {
  expect greens_after(200, strip(4)) == [10_000, 9500, 9000, 8500]
  expect greens_after(200, stack(8)) == [10_000, 8500, 7000, 5500, 4000, 2500, 1000, 0]
}

test "squeezing pumps the dye deeper" {
  expect greens_after(200, stack(8), squeezes: 10)
    == [10_000, 9250, 8500, 7750, 7000, 6250, 5500, 4750]
}

test "a tight band stops the dye however hard it's squeezed" (squeezes: u8) {
  for loose in [strip(5), stack(5)] {
    var contacts = copy loose
    contacts[2].grip = full_grip
    greens = greens_after(100, contacts, squeezes: squeezes)
    expect greens[1] > 0 and greens[2..] == [0, 0, 0]
  }
}

test "a loose band only weakens the dye" {
  var contacts = strip(4)
  contacts[1].grip = 50
  expect greens_after(200, contacts) == [10_000, 6500, 6000, 5500]
}

test "dye that's already under a clamp doesn't leak out" {
  var contacts = strip(3)
  contacts[0].grip = full_grip
  dyes = [Dye { green: 9000 }, Dye {}, Dye {}]
  expect dipped(dyes, contacts, 9) == dyes
}

test "air turns only the patch that's outside and unclamped" {
  contacts = [
    Contact { is_outside: true },
    Contact {},
    Contact { is_outside: true, grip: full_grip },
  ]
  wet = Dye { green: 1000, blue: 50 }
  expect aired([wet; 3], contacts, List<Breeze>.filled(3, 100))
    == [Dye { green: 892, blue: 158 }, wet, wet]
}

test "a binding holds back the same share of weak dye as of strong" {
  contacts = [Contact { is_outside: true, grip: 70 }; 2]
  var dyes = List.filled(2, Dye {})
  for _ in 0..50 {
    dyes = dipped(dyes, contacts, 0, first: [Immersion.under(5000)])
  }

  expect dyes == [Dye { green: 1500 }, Dye { green: 3000 }]
}

test "above the water a patch only wicks, and clear of it only an exposed patch turns" {
  bare = Contact { is_outside: true, drag: 1000 }
  touching = Contact { ..bare, beside: [1] }
  for (contact, immersion, after) in [
    (bare, Immersion.wicking, Dye { green: 1000 }),
    (touching, Immersion.wicking, Dye { green: 3000 }),
    (touching, Immersion.in_air, Dye { green: 992, blue: 8 }),
    (Contact { ..touching, is_outside: false }, Immersion.in_air, Dye { green: 1000 }),
    (Contact { ..touching, grip: full_grip }, Immersion.in_air, Dye { green: 1000 }),
  ] {
    dyes = [Dye { green: 1000 }, Dye { green: 10_000 }]
    expect dipped(dyes, [contact, bare], 0, first: [immersion])[0] == after
  }
}
