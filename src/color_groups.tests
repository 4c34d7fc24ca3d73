import ./palette_model { FewPalettes, can_fit }

fn holds_all(groups: [Colors], needs: [Colors]) -> Bool {
  needs.all(need => groups.any(group => need.all(color => group.has(color))))
}

// With so few colors, needs often overlap.
type FewColors = u8 where 1 <= it <= 7
type Need = one(FewColors) | two(FewColors, FewColors) | three(FewColors, FewColors, FewColors)
type FewNeeds = List<Need> where it.size <= 9

fn Need.colors(self) -> Colors {
  match self {
    :one(a) => [a]
    :two(a, b) => Set<u8>.of([a, b]).keys()
    :three(a, b, c) => Set<u8>.of([a, b, c]).keys()
  }
}

test "it keeps what the model can fit, in as few groups" (drawn: FewNeeds, limit: FewPalettes) {
  needs = drawn.map(need => need.colors())
  groups = choose(needs, limit)

  var kept = List<List<u8>>()
  for need in needs {
    fits = can_fit(kept + [need], limit)
    expect holds_all(groups, [need]) == fits
    if fits { kept.push(need) }
  }

  expect 1 <= groups.size <= limit
  expect groups.size == 1 or not can_fit(kept, groups.size - 1)
}

test "colors are regrouped when a later need calls for it" {
  needs: List<Colors> = [[1], [2], [3], [4], [1, 4], [2, 5], [3, 5], [1, 6]]
  groups = choose(needs, 2)
  expect holds_all(groups, needs) and groups.size == 2
}

test "every pair of seven colors fits in seven palettes, as on the Fano plane" {
  var pairs = List<Colors>()
  for high in 1..=7 {
    for low in 1..high { pairs.push([u8(low), u8(high)]) }
  }

  groups = choose(pairs, 8)
  expect holds_all(groups, pairs) and groups.size == 7
}

test "a drawing with no colors still gets a palette" { expect choose([[]], 8) == [[]] }

// Each of four colors meets each of four others. That fills the palettes, though a count of slots
// doesn't show it, so refusing a need takes a long search.
test "every possible pair of colors is dealt with quickly" {
  var needs = List<Colors>()
  for low in 1..=4 {
    for high in 5..=8 { needs.push([u8(low), u8(high)]) }
  }

  for high in 1..=255 {
    for low in 1..high { needs.push([u8(low), u8(high)]) }
  }

  groups = choose(needs, 8)
  expect holds_all(groups, needs[..16]) and groups.size == 8
}
