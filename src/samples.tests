// The games and variants that several files of tests use.
import ./script_json {
  both_openings, chapter, gate, go, go_to_chapter, no_openings, say, scene, step,
}
import ./studio { new_game, Studio }

pub const cast = `{"companions":[{"id":"omar","gender":"masculine"},`
  + `{"id":"layla","gender":"feminine"},{"id":"nour","gender":"feminine"}],`
  + `"extras":[{"id":"guard","gender":"masculine"}]}`

// Omar sets out with Layla or with Nour, and goes on to the chapter "city". The north road may have
// `more` branches.
pub fn desert(more: [Text] = []) -> Text {
  onward: List<Text> = [go_to_chapter("city")]
  well = scene("well", [], [go("north"), go("south")])
  north = scene("north", [step("join", "layla")], more + onward)
  south = scene("south", [step("join", "nour")], onward)
  chapter([well, north, south], openings: `[["omar"]]`)
}

// The same, except that the south road may also be taken after the north one.
pub fn longer_desert() -> Text { desert(more: [go("south")]) }

// The guard speaks to the whole party, Omar to his companions, and then Omar to the guard.
pub fn city_lines(guards_line: Str, omars_text: Str = "Wait here.") -> List<Text> {
  [
    guards_line,
    say("wait", text: omars_text, speakers: ["omar"]),
    say("peace", `"listeners":["guard"]`, text: "Peace.", speakers: ["omar"]),
  ]
}

pub fn city(guards_line: Str = say("halt"), omars_text: Str = "Wait here.") -> Text {
  gate(city_lines(guards_line, omars_text), no_openings)
}

// Returns a game with that cast and those two chapters.
pub fn write_game(title: Str) -> Studio {
  studio = new_game(cast, title)
  studio.write("desert", desert())
  studio.write("city", city())
  studio
}

// Returns that game, with all that the city needs translated.
pub fn translate_game(title: Str) -> Studio {
  studio = write_game(title)
  studio.save("city/halt", `[{"listeners":["masculine_dual"],"text":"قفا!"}]`)
  studio.save("city/wait", `[{"listeners":["feminine_singular"],"text":"انتظري هنا."}]`)
  studio.save("city/peace", `[{"text":"السلام عليكم."}]`)
  studio
}

// The cast of the smaller games, in which the guard speaks to the party.
pub const small_cast = `{"companions":[{"id":"layla","gender":"feminine"},`
  + `{"id":"omar","gender":"masculine"}],"extras":[{"id":"guard","gender":"masculine"}]}`

// A chapter of one line, which Layla hears alone.
pub fn alone(line: Str, text: Str = "Halt!") -> Text { gate([say(line, text: text)]) }

// The same, but Omar may be with her.
pub fn together(line: Str, text: Str = "Halt!") -> Text {
  gate([say(line, text: text)], both_openings)
}

// Returns a game whose only line is "one/halt", which Layla hears alone.
pub fn write_small_game() -> Studio {
  studio = new_game(small_cast)
  studio.write("one", alone("halt"))
  studio
}

// Returns a game with the lines "one/halt" and "two/stop", which Layla hears alone or with Omar.
pub fn write_two_gates(title: Str) -> Studio {
  studio = new_game(small_cast, title)
  studio.write("one", together("halt"))
  studio.write("two", together("stop"))
  studio
}

// Returns that game, with "one/halt" translated.
pub fn two_gates() -> Studio {
  petra = write_two_gates("petra")
  petra.save("one/halt", for_both)
  petra
}

pub const for_anyone = `[{"text":"توقف!"}]`
pub const for_layla = `[{"text":"قفي!"}]`

pub const for_both = `[{"listeners":["feminine_singular"],"text":"قفي!"},`
  + `{"listeners":["masculine_dual"],"text":"قفا!"}]`

pub const to_her = `[{"speaker":"masculine","listeners":"feminine_singular"}]`
pub const to_two = `[{"speaker":"masculine","listeners":"masculine_dual"}]`
