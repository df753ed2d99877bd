fn spoken(speaker: Casting, listeners: Headcount) -> List<Text> {
  var found = Combinations()
  found.add_speech(speaker, listeners)
  all_combinations.filter(each => found.has(each)).map(each => "{each.speaker} to {each.listeners}")
}

test "listeners are addressed in the singular, the dual or the plural" {
  expect spoken(:feminine, Headcount {}) == ["feminine to nobody"]
  expect spoken(:feminine, Headcount { masculine: 1 }) == ["feminine to masculine_singular"]
  expect spoken(:feminine, Headcount { feminine: 1 }) == ["feminine to feminine_singular"]
  expect spoken(:masculine, Headcount { masculine: 2 }) == ["masculine to masculine_dual"]
  expect spoken(:masculine, Headcount { feminine: 2 }) == ["masculine to feminine_dual"]
  expect spoken(:masculine, Headcount { masculine: 3 }) == ["masculine to masculine_plural"]
  expect spoken(:masculine, Headcount { feminine: 11 }) == ["masculine to feminine_plural"]
}

test "a mixed group is masculine" {
  expect spoken(:feminine, Headcount { masculine: 1, feminine: 1 })
    == ["feminine to masculine_dual"]
  expect spoken(:feminine, Headcount { masculine: 1, feminine: 9 })
    == ["feminine to masculine_plural"]
}

test "a gender that the player chooses counts both ways, where that changes the grammar" {
  expect spoken(:chosen, Headcount {}) == ["masculine to nobody", "feminine to nobody"]
  expect spoken(:feminine, Headcount { feminine: 1, chosen: 1 })
    == ["feminine to masculine_dual", "feminine to feminine_dual"]
  expect spoken(:feminine, Headcount { masculine: 1, chosen: 1 }) == ["feminine to masculine_dual"]
}
