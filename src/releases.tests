import server/scenarios
import ./main { with_server }
import ./studio { city, longer_desert, translate_game, write_game }

with scenarios

test "a reviewer releases a finished chapter, and the client fetches its table" {
  with_server(() => {
    petra = translate_game("petra")
    expect petra.fetch().status() == 404
    released = petra.release()
    expect released.status() == 201 and released.int_at("number") == 1

    table = petra.fetch()
    expect table.int_at("lines.size") == 3
      and table.json_at("lines") == petra.draft().json_at("lines")
    expect table.json_at("lines.1")
      == `{"id":"wait","variants":[{"combinations":`
        + `[{"speaker":"masculine","listeners":"feminine_singular"}],"text":"انتظري هنا."}]}`

    cached = petra.client.with_header("if-none-match", table.header("etag"))
    expect cached.get("{petra.game}/chapters/city/table").status() == 304
  })
}

test "a chapter isn't released with a gap, an overlap or a stale line" {
  with_server(() => {
    petra = translate_game("petra")
    digest = petra.draft().text_at("digest")
    match each(0..3) {
      0 => petra.write("desert", longer_desert())
      1 => _ = petra.translate("halt", `[{"text":"قفا!"},{"text":"قفا!"}]`)
      else => petra.write("city", city.replace("Halt!", "Go!"))
    }

    refused = petra.approve(digest)
    expect refused.status() == 409 and refused.text_at("error") == "not_ready"
    expect petra.fetch().status() == 404
  })
}

test "a chapter that no play reaches isn't released" {
  with_server(() => {
    petra = write_game("petra")
    expect petra.writer.delete("{petra.game}/chapters/desert").status() == 204
    expect petra.approve("").text_at("error") == "nothing_to_release"
  })
}

test "an edit that the reviewer hasn't read isn't released" {
  with_server(() => {
    petra = translate_game("petra")
    digest = petra.draft().text_at("digest")
    expect petra.translate("halt", `[{"text":"توقفا!"}]`).text_at("status") == "ready"
    expect petra.approve(digest).text_at("error") == "draft_changed"
    expect petra.fetch().status() == 404
  })
}

test "each release stays as it was, whatever happens to its chapter" {
  with_server(() => {
    petra = translate_game("petra")
    expect petra.release().status() == 201
    first = petra.fetch().body

    _ = petra.translate("halt", `[{"text":"توقفا!"}]`)
    expect petra.fetch().body == first
    expect petra.release().int_at("number") == 2
    expect petra.writer.delete("{petra.game}/chapters/city").status() == 204

    expect petra.fetch().text_at("lines.0.variants.0.text") == "توقفا!"
    expect petra.client.get("{petra.game}/chapters/city/releases/1").body == first
    listed = petra.client.get("{petra.game}/releases")
    expect listed.int_at("releases.size") == 1 and listed.int_at("releases.0.number") == 2
  })
}
