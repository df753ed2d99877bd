import server/scenarios { start }
import ./finished_table { FinishedVariant }
import ./main { with_server }
import ./samples {
  alone, city, desert, for_both, longer_desert, to_two, together, translate_game, write_small_game,
}
import ./script_json { say }
import ./studio { Studio }
import ./wording { line_with, released_with, to_her, to_him }

with scenarios

test "a new combination is flagged, even if a variant covers it" {
  line = line_with([to_him, to_her], `[{"text":"مهلاً"}]`)
  expect line.is_ready() and flagged(line) == [to_her]
  hers = FinishedVariant { combinations: [to_her], text: "مهلاً" }
  expect flagged(released_with(line, hers)) == [to_him]
  expect flagged(DraftLine { ..line, translation: none }).is_empty()
}

test "a release excuses its words only for its own text, unless it's too old to have recorded one" {
  line = line_with([to_him, to_her], `[{"text":"مهلاً"}]`)
  theirs = FinishedVariant { combinations: [to_him, to_her], text: "مهلاً" }
  expect flagged(released_with(line, theirs, "Wait")).is_empty()
  expect flagged(released_with(line, theirs, "Go")) == [to_her]
  expect flagged(released_with(line, theirs, none)).is_empty()
}

fn city_report(studio: Studio) -> Text {
  studio.reviewer.get("{studio.game}/chapters").json_at("chapters.0")
}

test "a change in an earlier chapter flags the lines that it affects, and leaves their table alone" {
  with_server(() => {
    petra = translate_game("petra")
    petra.release("city")
    table = petra.fetch("city").body

    petra.write("desert", longer_desert())
    expect petra.read("city/halt").json_at("flagged")
      == `[{"speaker":"masculine","listeners":"masculine_plural"}]`
    expect petra.read("city/wait").json_at("flagged")
      == `[{"speaker":"masculine","listeners":"feminine_dual"}]`
    expect petra.read("city/peace").json_at("flagged") == "[]"
    expect city_report(petra)
      == `{"id":"city","lines":3,"unreachable":0,"not_ready":2,"flagged":2,"last_release":1,"unwritten":[]}`
    expect petra.fetch("city").body == table

    // The flags stay until the client has wording for them.
    petra.save("city/halt", `[{"text":"قفوا!"}]`)
    expect petra.save("city/wait", `[{"text":"مهلاً."}]`).int_at("flagged.size") == 1
    petra.release("city")
    expect city_report(petra)
      == `{"id":"city","lines":3,"unreachable":0,"not_ready":0,"flagged":0,"last_release":2,"unwritten":[]}`
  })
}

test "a line that's added to a released chapter is flagged" {
  with_server(() => {
    petra = translate_game("petra")
    petra.release("city")
    petra.write("city", city(say("stop")))
    expect petra.read("city/stop").int_at("flagged.size") == 1
  })
}

test "before a release, a flag ends when the line is translated again or the change is undone" {
  with_server(() => {
    petra = translate_game("petra")
    petra.write("desert", longer_desert())
    expect petra.read("city/halt").int_at("flagged.size") == 1
    expect petra.save("city/halt", `[{"text":"قفوا!"}]`).json_at("flagged") == "[]"

    expect petra.read("city/wait").int_at("flagged.size") == 1
    petra.write("desert", desert())
    expect petra.read("city/wait").json_at("flagged") == "[]"
  })
}

test "a combination that comes back is flagged, if its line was translated without it meanwhile" {
  with_server(() => {
    petra = translate_game("petra")
    petra.write("desert", longer_desert())
    petra.save("city/halt", `[{"text":"قفوا!"}]`)
    both = `[{"listeners":["feminine_singular"],"text":"انتظري هنا."},`
      + `{"listeners":["feminine_dual"],"text":"انتظرا هنا."}]`
    petra.save("city/wait", both)
    petra.release("city")

    // While only one woman can hear it, the line changes, and is translated just for her.
    petra.write("desert", desert())
    petra.write("city", city(omars_text: "Run!"))
    petra.save("city/wait", each(`[{"text":"اركضي!"}]`, both.replace("انتظري هنا.", "اركضي!")))

    petra.write("desert", longer_desert())
    expect petra.read("city/wait").json_at("flagged")
      == `[{"speaker":"masculine","listeners":"feminine_dual"}]`
    expect petra.read("city/halt").json_at("flagged") == "[]"

    petra.release("city")
    expect petra.read("city/wait").json_at("flagged") == "[]"
  })
}

// Releases "one/halt" for the pair too. Then it's given this text and saved with the same variants
// while they're away, and they come back.
fn resaved_without_the_pair(text: Str) -> Studio {
  petra = write_small_game()
  petra.write("one", together("halt"))
  petra.save("one/halt", for_both)
  petra.release("one")

  petra.write("one", alone("halt", text))
  petra.save("one/halt", for_both)
  start([])
  petra.write("one", together("halt", text))
  petra
}

test "released wording is flagged when it comes back for another text, until it's saved for that" {
  with_server(() => {
    petra = resaved_without_the_pair("Halt, girl!")
    expect petra.read("one/halt").text_at("status") == "ready"
      and petra.read("one/halt").json_at("flagged") == to_two
    expect petra.draft("one").json_at("flagged") == "[\{\"id\":\"halt\",\"combinations\":{to_two}}]"

    // The table is the same, so there's no new release to end the flag.
    expect petra.try_release("one", petra.digest("one")).status() == 200
      and petra.read("one/halt").json_at("flagged") == to_two

    petra.save("one/halt", for_both)
    expect petra.read("one/halt").json_at("flagged") == "[]"
  })
}

test "released wording isn't flagged when it comes back for the same text" {
  with_server(() => {
    petra = resaved_without_the_pair("Halt!")
    expect petra.read("one/halt").text_at("status") == "ready"
      and petra.read("one/halt").json_at("flagged") == "[]"

    // What counts is the text that the variants translate, whatever the line says now.
    petra.write("one", together("halt", "Go!"))
    expect petra.read("one/halt").text_at("status") == "stale"
      and petra.read("one/halt").json_at("flagged") == "[]"
  })
}
