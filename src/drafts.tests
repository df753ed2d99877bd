import server/scenarios { Reply }
import ./main { with_server }
import ./studio { city, Studio, write_game }

with scenarios

fn line(studio: Studio, id: Str) -> Reply {
  studio.translator.get("{studio.game}/chapters/city/lines/{id}")
}

test "a translator is asked only for the combinations that can reach a line" {
  with_server(() => {
    petra = write_game("petra")
    expect line(petra, "wait").json_at("needs")
      == `[{"speaker":"masculine","listeners":"feminine_singular","example_party":["omar","layla"]}]`

    lines = petra.translator.get("{petra.game}/chapters/city/lines")
    expect lines.int_at("lines.size") == 3 and lines.text_at("lines.0.status") == "incomplete"
    expect lines.json_at("lines.0.missing")
      == `[{"speaker":"masculine","listeners":"masculine_dual"}]`

    saved = petra.translate("wait", `[{"listeners":["feminine_singular"],"text":"انتظري هنا."}]`)
    expect saved.text_at("status") == "ready" and saved.json_at("missing") == "[]"
    expect line(petra, "wait").text_at("variants.0.text") == "انتظري هنا."
  })
}

test "a draft may overlap, and is reported as ambiguous" {
  with_server(() => {
    saved = write_game("petra")
      .translate("halt", `[{"text":"قف!"},{"speaker":"masculine","text":"قفا!"}]`)
    expect saved.text_at("status") == "incomplete" and saved.int_at("ambiguous.size") == 1
  })
}

test "a variant that's blank, or has a misspelled field, is refused" {
  with_server(() => {
    petra = write_game("petra")
    expect petra.translate("halt", `[{"text":" "}]`).status() == 400
    expect petra.translate("halt", `[{"listener":["nobody"],"text":"قف!"}]`).status() == 400
    expect line(petra, "none").status() == 404
  })
}

test "a change to a line's text makes its variants stale" {
  with_server(() => {
    petra = write_game("petra")
    expect petra.translate("halt", `[{"text":"قفا!"}]`).text_at("status") == "ready"
    petra.write("city", city.replace("Halt!", "Go!"))
    expect line(petra, "halt").text_at("status") == "stale"
    expect line(petra, "halt").text_at("translated_source") == "Halt!"

    late = `{"source":"Halt!","variants":[{"text":"قفا!"}]}`
    refused = petra.translator.put("{petra.game}/chapters/city/lines/halt/variants", late)
    expect refused.status() == 409 and refused.text_at("error") == "source_changed"
    expect petra.translate("halt", `[{"text":"اذهبا!"}]`).text_at("status") == "ready"
  })
}

test "variants come back with a chapter that was deleted by mistake" {
  with_server(() => {
    petra = write_game("petra")
    expect petra.translate("halt", `[{"text":"قفا!"}]`).status() == 200
    expect petra.writer.delete("{petra.game}/chapters/city").status() == 204
    petra.write("city", city)
    expect line(petra, "halt").text_at("status") == "ready"
  })
}
