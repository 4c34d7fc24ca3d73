// A slow model of which colors can share palettes. It calls none of the code that it checks.

// The model would take too long with more.
pub type FewPalettes = Int where 1 <= it <= 4

// Tries every way to put each need in a palette. A need is the colors of one square.
pub fn can_fit(needs: [List<u8>], palette_count: Int) -> Bool {
  can_add(needs, List.filled(palette_count, Set<u8>()))
}

fn can_add(needs: [List<u8>], palettes: [Set<u8>]) -> Bool {
  need = Set.of(needs.first() else return true)

  // Putting it anywhere else could only use up room.
  if palettes.any(palette => palette.has_all(need)) { return can_add(needs[1..], palettes) }

  for at, palette in palettes {
    var grown = palettes.list()
    grown[at] = palette.union(need)
    if grown[at].size <= 3 and can_add(needs[1..], grown) { return true }
  }

  false
}
