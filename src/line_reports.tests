import server/scenarios { start }
import ./main { with_server }
import ./samples {
  alone, city, desert, for_both, for_layla, longer_desert, small_cast, to_two, together,
  translate_game, write_game, write_small_game,
}
import ./script_json { gate, say }
import ./studio { Studio }

with scenarios

test "a translator is asked only for the combinations that can reach a line" {
  with_server(() => {
    petra = write_game("petra")
    expect petra.read("city/wait").json_at("needs")
      == `[{"speaker":"masculine","listeners":"feminine_singular","example_party":["omar","layla"]}]`

    lines = petra.list_lines("city")
    expect lines.int_at("lines.size") == 3 and lines.text_at("lines.0.status") == "incomplete"
    expect lines.json_at("lines.0.missing")
      == `[{"speaker":"masculine","listeners":"masculine_dual"}]`

    saved = petra.save("city/wait", `[{"listeners":["feminine_singular"],"text":"انتظري هنا."}]`)
    expect saved.text_at("status") == "ready" and saved.json_at("missing") == "[]"
    expect petra.read("city/wait").text_at("variants.0.text") == "انتظري هنا."
  })
}

test "a draft may overlap, and is reported as ambiguous" {
  with_server(() => {
    saved = write_game("petra")
      .save("city/halt", `[{"text":"قف!"},{"speaker":"masculine","text":"قفا!"}]`)
    expect saved.text_at("status") == "incomplete" and saved.int_at("ambiguous.size") == 1
  })
}

test "a change to a line's text makes its variants stale" {
  with_server(() => {
    petra = write_game("petra")
    expect petra.save("city/halt", `[{"text":"قفا!"}]`).text_at("status") == "ready"
    petra.write("city", city(say("halt", text: "Go!")))
    expect petra.read("city/halt").text_at("status") == "stale"
    expect petra.read("city/halt").text_at("translated_source") == "Halt!"

    refused = petra.try_save("city/halt", "Halt!", `[{"text":"قفا!"}]`)
    expect refused.status() == 409 and refused.text_at("error") == "source_changed"
    expect petra.save("city/halt", `[{"text":"اذهبا!"}]`).text_at("status") == "ready"
  })
}

test "variants come back with a chapter that was deleted by mistake" {
  with_server(() => {
    petra = write_game("petra")
    petra.save("city/halt", `[{"text":"قفا!"}]`)
    petra.delete("city")
    petra.write("city", city())
    expect petra.read("city/halt").text_at("status") == "ready"
  })
}

fn city_report(studio: Studio) -> Text {
  studio.reviewer.get("{studio.game}/chapters").json_at("chapters.0")
}

test "a change in an earlier chapter flags the lines that it affects, and leaves their table alone" {
  with_server(() => {
    petra = translate_game("petra")
    petra.release("city")
    table = petra.fetch("city").body

    petra.write("desert", longer_desert())
    expect petra.read("city/halt").json_at("flagged")
      == `[{"speaker":"masculine","listeners":"masculine_plural"}]`
    expect petra.read("city/wait").json_at("flagged")
      == `[{"speaker":"masculine","listeners":"feminine_dual"}]`
    expect petra.read("city/peace").json_at("flagged") == "[]"
    expect city_report(petra)
      == `{"id":"city","lines":3,"unreachable":0,"not_ready":2,"flagged":2,"last_release":1,"unwritten":[]}`
    expect petra.fetch("city").body == table

    // The flags stay until the client has wording for them.
    petra.save("city/halt", `[{"text":"قفوا!"}]`)
    expect petra.save("city/wait", `[{"text":"مهلاً."}]`).int_at("flagged.size") == 1
    petra.release("city")
    expect city_report(petra)
      == `{"id":"city","lines":3,"unreachable":0,"not_ready":0,"flagged":0,"last_release":2,"unwritten":[]}`
  })
}

test "a line that's added to a released chapter is flagged" {
  with_server(() => {
    petra = translate_game("petra")
    petra.release("city")
    petra.write("city", city(say("stop")))
    expect petra.read("city/stop").int_at("flagged.size") == 1
  })
}

test "before a release, a flag ends when the line is translated again or the change is undone" {
  with_server(() => {
    petra = translate_game("petra")
    petra.write("desert", longer_desert())
    expect petra.read("city/halt").int_at("flagged.size") == 1
    expect petra.save("city/halt", `[{"text":"قفوا!"}]`).json_at("flagged") == "[]"

    expect petra.read("city/wait").int_at("flagged.size") == 1
    petra.write("desert", desert())
    expect petra.read("city/wait").json_at("flagged") == "[]"
  })
}

test "a combination that comes back is flagged, if its line was translated without it meanwhile" {
  with_server(() => {
    petra = translate_game("petra")
    petra.write("desert", longer_desert())
    petra.save("city/halt", `[{"text":"قفوا!"}]`)
    both = `[{"listeners":["feminine_singular"],"text":"انتظري هنا."},`
      + `{"listeners":["feminine_dual"],"text":"انتظرا هنا."}]`
    petra.save("city/wait", both)
    petra.release("city")

    // While only one woman can hear it, the line changes, and is translated just for her.
    petra.write("desert", desert())
    petra.write("city", city(omars_text: "Run!"))
    petra.save("city/wait", each(`[{"text":"اركضي!"}]`, both.replace("انتظري هنا.", "اركضي!")))

    petra.write("desert", longer_desert())
    expect petra.read("city/wait").json_at("flagged")
      == `[{"speaker":"masculine","listeners":"feminine_dual"}]`
    expect petra.read("city/halt").json_at("flagged") == "[]"

    petra.release("city")
    expect petra.read("city/wait").json_at("flagged") == "[]"
  })
}

// Releases "one/halt" for the pair too. Then it's given this text and saved with the same variants
// while they're away, and they come back.
fn resaved_without_the_pair(text: Str) -> Studio {
  petra = write_small_game()
  petra.write("one", together("halt"))
  petra.save("one/halt", for_both)
  petra.release("one")

  petra.write("one", alone("halt", text))
  petra.save("one/halt", for_both)
  start([])
  petra.write("one", together("halt", text))
  petra
}

test "released wording is flagged when it comes back for another text, until it's saved for that" {
  with_server(() => {
    petra = resaved_without_the_pair("Halt, girl!")
    expect petra.read("one/halt").text_at("status") == "ready"
      and petra.read("one/halt").json_at("flagged") == to_two
    expect petra.draft("one").json_at("flagged") == "[\{\"id\":\"halt\",\"combinations\":{to_two}}]"

    // The table is the same, so there's no new release to end the flag.
    expect petra.try_release("one", petra.digest("one")).status() == 200
      and petra.read("one/halt").json_at("flagged") == to_two

    petra.save("one/halt", for_both)
    expect petra.read("one/halt").json_at("flagged") == "[]"
  })
}

test "released wording isn't flagged when it comes back for the same text" {
  with_server(() => {
    petra = resaved_without_the_pair("Halt!")
    expect petra.read("one/halt").text_at("status") == "ready"
      and petra.read("one/halt").json_at("flagged") == "[]"

    // What counts is the text that the variants translate, whatever the line says now.
    petra.write("one", together("halt", "Go!"))
    expect petra.read("one/halt").text_at("status") == "stale"
      and petra.read("one/halt").json_at("flagged") == "[]"
  })
}

test "a revision outlasts a release, another line, a party with the same grammar and a restart" {
  with_server(() => {
    petra = write_small_game()
    revision = petra.try_save("one/halt", "Halt!", for_layla).text_at("revision")
    petra.release("one")

    with_hala =
      small_cast.replace(`"companions":[`, `"companions":[{"id":"hala","gender":"feminine"},`)
    petra.set_cast(with_hala)
    (openings, go_on) = (`[["hala"],["layla"]]`, say("go", text: "Go."))
    petra.write("one", gate([say("halt"), go_on], openings))
    start([])
    expect petra.revision("one/halt") == revision
    listed = petra.list_lines("one")
    expect listed.int_at("lines.size") == 2 and listed.text_at("lines.0.revision") == revision

    petra.write("one", gate([say("halt", text: "Stop!"), go_on], openings))
    refused = petra.try_save("one/halt", "Halt!", for_layla, revision)
    expect refused.status() == 409 and refused.text_at("error") == "source_changed"
  })
}
