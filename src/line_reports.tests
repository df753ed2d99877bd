import server/scenarios { start }
import ./main { with_server }
import ./samples { city, for_layla, small_cast, write_game, write_small_game }
import ./script_json { gate, say }

with scenarios

test "a translator is asked only for the combinations that can reach a line" {
  with_server(() => {
    petra = write_game("petra")
    expect petra.read("city/wait").json_at("needs")
      == `[{"speaker":"masculine","listeners":"feminine_singular","example_party":["omar","layla"]}]`

    lines = petra.list_lines("city")
    expect lines.int_at("lines.size") == 3 and lines.text_at("lines.0.status") == "incomplete"
    expect lines.json_at("lines.0.missing")
      == `[{"speaker":"masculine","listeners":"masculine_dual"}]`

    saved = petra.save("city/wait", `[{"listeners":["feminine_singular"],"text":"انتظري هنا."}]`)
    expect saved.text_at("status") == "ready" and saved.json_at("missing") == "[]"
    expect petra.read("city/wait").text_at("variants.0.text") == "انتظري هنا."
  })
}

test "a draft may overlap, and is reported as ambiguous" {
  with_server(() => {
    saved = write_game("petra")
      .save("city/halt", `[{"text":"قف!"},{"speaker":"masculine","text":"قفا!"}]`)
    expect saved.text_at("status") == "incomplete" and saved.int_at("ambiguous.size") == 1
  })
}

test "a change to a line's text makes its variants stale" {
  with_server(() => {
    petra = write_game("petra")
    expect petra.save("city/halt", `[{"text":"قفا!"}]`).text_at("status") == "ready"
    petra.write("city", city(say("halt", text: "Go!")))
    expect petra.read("city/halt").text_at("status") == "stale"
    expect petra.read("city/halt").text_at("translated_source") == "Halt!"

    refused = petra.try_save("city/halt", "Halt!", `[{"text":"قفا!"}]`)
    expect refused.status() == 409 and refused.text_at("error") == "source_changed"
    expect petra.save("city/halt", `[{"text":"اذهبا!"}]`).text_at("status") == "ready"
  })
}

test "variants come back with a chapter that was deleted by mistake" {
  with_server(() => {
    petra = write_game("petra")
    petra.save("city/halt", `[{"text":"قفا!"}]`)
    petra.delete("city")
    petra.write("city", city())
    expect petra.read("city/halt").text_at("status") == "ready"
  })
}

test "a revision outlasts a release, another line, a party with the same grammar and a restart" {
  with_server(() => {
    petra = write_small_game()
    revision = petra.try_save("one/halt", "Halt!", for_layla).text_at("revision")
    petra.release("one")

    with_hala =
      small_cast.replace(`"companions":[`, `"companions":[{"id":"hala","gender":"feminine"},`)
    petra.set_cast(with_hala)
    (openings, go_on) = (`[["hala"],["layla"]]`, say("go", text: "Go."))
    petra.write("one", gate([say("halt"), go_on], openings))
    start([])
    expect petra.revision("one/halt") == revision
    listed = petra.list_lines("one")
    expect listed.int_at("lines.size") == 2 and listed.text_at("lines.0.revision") == revision

    petra.write("one", gate([say("halt", text: "Stop!"), go_on], openings))
    refused = petra.try_save("one/halt", "Halt!", for_layla, revision)
    expect refused.status() == 409 and refused.text_at("error") == "source_changed"
  })
}
