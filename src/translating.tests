// Tests of saving variants. Those of copying are in copies.tests.
import tasks
import server/saved_state
import server/scenarios
import ./main { with_server }
import ./samples {
  alone, for_anyone, for_both, for_layla, to_two, together, two_gates, write_game, write_small_game,
}
import ./studio { hire, Studio }

with scenarios

test "a variant that's blank, or has a misspelled field, is refused" {
  with_server(() => {
    petra = write_game("petra")
    expect petra.try_save("city/halt", "Halt!", `[{"text":" "}]`).status() == 400
    expect petra.try_save("city/halt", "Halt!", `[{"listener":["nobody"],"text":"قف!"}]`).status()
      == 400
    expect petra.read("city/none").status() == 404
  })
}

test "a late save doesn't clear a flag that its translator never saw" {
  with_server(() => {
    petra = write_small_game()
    earlier = petra.try_save("one/halt", "Halt!", `[{"text":"قفي"}]`).text_at("revision")
    petra.write("one", together("halt"))
    opened = petra.read("one/halt")
    expect opened.json_at("flagged") == to_two and opened.text_at("revision") != earlier

    late = petra.try_save("one/halt", "Halt!", for_layla, earlier)
    expect late.status() == 409 and late.text_at("error") == "line_changed"
    blind = petra.try_save("one/halt", "Halt!", for_layla)
    expect blind.status() == 409 and blind.text_at("error") == "revision_needed"
    expect petra.read("one/halt").body == opened.body
      and opened.json_at("variants") == `[{"text":"قفي"}]`

    saved = petra.try_save("one/halt", "Halt!", for_both, opened.text_at("revision"))
    expect saved.text_at("status") == "ready" and saved.json_at("flagged") == "[]"
  })
}

test "of two translators who save the revision that they read, only one succeeds" {
  with_server(() => {
    petra = write_small_game()
    desks = [
      petra,
      Studio { ..petra, translator: hire(petra.admin, petra.game, "rana", "translator") },
    ]
    revisions = desks.map(desk => desk.revision("one/halt"))
    wordings: List<Text> = [for_layla, `[{"text":"توقفي!"}]`]
    replies = simulate(
      only: [],
      () => tasks.map_index(
        2,
        i => desks[i].try_save("one/halt", "Halt!", wordings[i], revisions[i]),
      ),
    )

    expect replies.map(reply => reply.status()).sorted() == [200, 409]
    winner = if replies[0].status() == 200 { 0 } else { 1 }
    expect replies[1 - winner].text_at("error") == "line_changed"
    expect petra.read("one/halt").json_at("variants") == wordings[winner]
  })
}

test "a save that races a new listener is refused, or leaves that listener flagged" {
  with_server(() => {
    petra = write_small_game()
    revision = petra.try_save("one/halt", "Halt!", `[{"text":"قفي"}]`).text_at("revision")
    named: Text? = if each(true, false) { revision } else { none }
    (saved, _) = simulate(
      only: [],
      () => tasks.all(
        () => petra.try_save("one/halt", "Halt!", for_layla, named),
        () => petra.write("one", together("halt")),
      ),
    )

    expect saved.status() is 200 | 409 and petra.read("one/halt").json_at("flagged") == to_two
    expect petra.read("one/halt").text_at("variants.0.text")
      == if saved.status() == 200 { "قفي!" } else { "قفي" }
  })
}

test "saving the same variants clears a flag, and keeps the revision" {
  with_server(() => {
    petra = write_small_game()
    expect petra.try_save("one/halt", "Halt!", `[{"text":"قفوا!"}]`).status() == 200
    petra.write("one", together("halt"))
    revision = petra.revision("one/halt")
    saved = petra.try_save("one/halt", "Halt!", `[{"text":"قفوا!"}]`, revision)
    expect saved.json_at("flagged") == "[]" and saved.text_at("revision") == revision
  })
}

test "a variant has to show something" {
  with_server(() => {
    petra = write_small_game()
    for text in ["قِفْ", "…", "؟", "٣", "♪"] {
      expect petra.try_save("one/halt", "Halt!", "[\{\"text\":\"{text}\"}]").status() == 200
    }

    for text in [`\u0000`, `\u064e`, `\u064e\u200f\u0007`] {
      refused = petra.try_save("one/halt", "Halt!", "[\{\"text\":\"قفي\"},\{\"text\":\"{text}\"}]")
      expect refused.status() == 400 and refused.text_at("field") == "variants[1].text"
      expect petra.read("one/halt").json_at("variants") == `[{"text":"♪"}]`
    }
  })
}

test "a save is refused for its variants, then its line, its source and its revision" {
  with_server(() => {
    petra = two_gates()
    petra.write("two", alone("stop"))
    petra.save("two/stop", for_anyone)
    petra.write("two", together("stop"))
    before = petra.read("two/stop")
    expect before.json_at("flagged") == to_two

    for line in ["two/stop", "two/gone"] {
      refused = petra.try_save(line, "Go!", `[{"text":"\u064e"}]`, "x")
      expect refused.status() == 400 and refused.text_at("field") == "variants[0].text"
    }

    expect petra.try_save("two/gone", "Go!", for_anyone, "x").status() == 404
    null_revision = "\{\"source\":\"Halt!\",\"revision\":null,\"variants\":{for_anyone}}"
    refusals = [
      petra.try_save("two/stop", "Go!", for_anyone, "x"),
      petra.try_save("two/stop", "Halt!", for_anyone, "x"),
      petra.translator.put("{petra.line_path("two/stop")}/variants", null_revision),
    ]

    expect refusals.map(reply => "{reply.status()} {reply.text_at("error")}")
      == ["409 source_changed", "409 line_changed", "409 revision_needed"]
    expect petra.read("two/stop").body == before.body
  })
}

// No route saves such a variant now, so this makes the row by hand.
test "an old variant that shows nothing isn't copied" {
  var stored = State {}
  stored.seats.put(("rana", "petra"), state.Seat { roles: [:translator] })
  variants: Variants = [Variant { text: "قفي" }, Variant { text: "\u{64e}" }]
  kept = Frozen.of(Translation { source: "Halt!", checked_here: [], variants })
  stored.translations.put(("petra", "one", "halt"), Private("petra", kept))

  tx = saved_state.fake_tx("rana", Moment.epoch())
  rana = access.viewer_for_change(stored, tx, "petra", :translate)
  original = Original { chapter: "one", line: "halt" }
  expect variants_to_copy(stored, rana, original) fails error.Error { status: 400, .. }
}
