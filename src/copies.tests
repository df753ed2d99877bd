// Tests of copying one line's variants to another.
import tasks
import server/scenarios { Reply, anonymous, kill, start }
import ./main { with_server }
import ./samples {
  alone, for_anyone, for_both, for_layla, to_her, to_two, together, two_gates, write_two_gates,
}
import ./script_json { gate, layla_alone, no_openings, say }
import ./studio { sign_up, Studio }

with scenarios

fn is_ready_with(line: Reply, variants: Str) -> Bool {
  line.status() == 200
    and line.text_at("status") == "ready"
    and line.json_at("variants") == variants
}

fn has_nothing_to_copy(reply: Reply) -> Bool {
  reply.status() == 409 and reply.text_at("error") == "nothing_to_copy"
}

test "a line gets another's variants in order, and can be released with them" {
  with_server(() => {
    petra = two_gates()
    before = petra.read("one/halt").body
    copied = petra.copy_line("two/stop", from: "one/halt")
    expect is_ready_with(copied, for_both) and copied.json_at("flagged") == "[]"
    expect petra.read("two/stop").body == copied.body and petra.read("one/halt").body == before

    petra.release("two")
    expect petra.fetch("two").json_at("lines.0.variants")
      == "[\{\"combinations\":{to_her},\"text\":\"قفي!\"},"
        + "\{\"combinations\":{to_two},\"text\":\"قفا!\"}]"
  })
}

test "a later save to either line leaves the other alone, also after a restart" {
  with_server(() => {
    petra = two_gates()
    petra.copy_line("two/stop", from: "one/halt")
    (saved, other) = each(("one/halt", "two/stop"), ("two/stop", "one/halt"))
    petra.save(saved, for_anyone)
    expect is_ready_with(petra.read(other), for_both)

    kill()
    start([])
    expect is_ready_with(petra.read(other), for_both)
    expect is_ready_with(petra.read(saved), for_anyone)
  })
}

test "a copy replaces the variants that the line had" {
  with_server(() => {
    petra = two_gates()
    petra.save("two/stop", for_anyone)
    expect is_ready_with(petra.copy_line("two/stop", from: "one/halt"), for_both)
    expect is_ready_with(petra.read("two/stop"), for_both)
  })
}

test "variants are copied from a line's old id, or from a deleted chapter" {
  with_server(() => {
    petra = two_gates()
    petra.write("one", together("halt_2"))
    expect petra.read("one/halt_2").int_at("missing.size") == 2
    expect is_ready_with(petra.copy_line("one/halt_2", from: "one/halt"), for_both)

    petra.delete("one")
    expect is_ready_with(petra.copy_line("two/stop", from: "one/halt_2"), for_both)
  })
}

test "variants are copied from an unreachable line, or from the same id in another chapter" {
  with_server(() => {
    petra = two_gates()
    petra.write("one", gate([say("halt")], no_openings))
    expect petra.read("one/halt").text_at("status") == "unreachable"
    petra.write("two", together("halt"))
    expect is_ready_with(petra.copy_line("two/halt", from: "one/halt"), for_both)
  })
}

test "a variant that nobody can hear is copied, but stays out of the draft" {
  with_server(() => {
    petra = two_gates()
    petra.write("two", alone("stop"))
    expect is_ready_with(petra.copy_line("two/stop", from: "one/halt"), for_both)
    expect petra.draft("two").json_at("lines.0.variants")
      == "[\{\"combinations\":{to_her},\"text\":\"قفي!\"}]"
  })
}

test "a copy needs a line in the script, and another line that has variants" {
  with_server(() => {
    petra = two_gates()
    before = petra.read("one/halt").body
    for from in ["two/stop", "nine/halt", "one/", "one/قف", "one/{"a".repeat(60_000)}"] {
      expect has_nothing_to_copy(petra.try_copy("one/halt", from))
    }

    petra.save("two/stop", for_anyone)
    petra.save("two/stop", "[]")
    expect has_nothing_to_copy(petra.try_copy("one/halt", from: "two/stop"))

    expect petra.try_copy("one/halt", from: "one/halt").status() == 400
    for body in [`{"chapter":"two"}`, `{"line":"stop"}`] {
      expect petra.translator.post("{petra.line_path("one/halt")}/copy", body).status() == 400
    }

    expect petra.try_copy("one/gone", from: "one/halt").status() == 404
    expect petra.try_copy("nine/halt", from: "one/halt").status() == 404
    expect petra.read("one/halt").body == before
  })
}

test "only the game's translators copy" {
  with_server(() => {
    petra = two_gates()
    others = [petra.writer, petra.reviewer, petra.client, sign_up("stranger"), anonymous()]
    replies =
      others.map(person => Studio { ..petra, translator: person }.try_copy("two/stop", "one/halt"))
    expect replies.map(reply => reply.status()) == [403, 403, 403, 404, 401]
    expect petra.read("two/stop").json_at("variants") == "[]"
  })
}

test "nothing is copied from another game, even for someone who translates both" {
  with_server(() => {
    petra = two_gates()
    jerash = Studio { ..write_two_gates("jerash"), translator: petra.translator }
    seat = "{jerash.game}/team/petra-translator"
    expect jerash.admin.put(seat, `{"roles":["translator"]}`).status() == 200
    expect has_nothing_to_copy(jerash.try_copy("two/stop", from: "one/halt"))
  })
}

test "variants for another text are copied, but aren't released until they're saved for this one" {
  with_server(() => {
    petra = two_gates()
    petra.write("two", together("stop", "Go!"))

    // What counts is the text that was translated, whatever its line says now.
    petra.write("one", together("halt", each("Halt!", "Go!")))
    copied = petra.copy_line("two/stop", from: "one/halt")
    expect copied.json_at("variants") == for_both and copied.text_at("status") == "stale"
    expect copied.text_at("translated_source") == "Halt!"
    expect petra.draft("two").text_at("error") == "not_ready"

    petra.save("two/stop", for_both)
    petra.release("two")
  })
}

test "a copy leaves its line's flag, until a translator saves what they've seen" {
  with_server(() => {
    petra = two_gates()
    petra.write("two", alone("stop"))
    petra.save("two/stop", for_anyone)
    petra.write("two", together("stop"))
    copied = petra.copy_line("two/stop", from: "one/halt")
    expect is_ready_with(copied, for_both) and copied.json_at("flagged") == to_two

    petra.save("two/stop", for_both)
    expect petra.read("two/stop").json_at("flagged") == "[]"
  })
}

test "a flag isn't lost by giving its line a new id" {
  with_server(() => {
    petra = two_gates()
    petra.write("two", alone("stop"))
    petra.save("two/stop", for_layla)
    petra.write("two", together("stop_2"))
    expect petra.copy_line("two/stop_2", from: "two/stop").json_at("flagged") == to_two
  })
}

test "a listener who comes after a copy is flagged, even if the original had them" {
  with_server(() => {
    petra = two_gates()
    petra.write("two", alone("stop"))
    expect petra.copy_line("two/stop", from: "one/halt").json_at("flagged") == "[]"
    petra.write("two", together("stop"))
    expect petra.read("two/stop").json_at("flagged") == to_two
  })
}

// Returns a game in which "one/halt" was copied to "two/stop", which has these openings.
fn copied_to_a_smaller_gate(openings: Str) -> Studio {
  petra = two_gates()
  petra.write("two", gate([say("stop")], openings))
  petra.write("three", together("wait"))
  expect petra.copy_line("two/stop", from: "one/halt").json_at("flagged") == "[]"
  petra
}

test "a copy of a copy has no flag for those whom the variants were saved for" {
  with_server(() => {
    petra = copied_to_a_smaller_gate(each(layla_alone, no_openings))
    start([])
    for line in ["three/wait", "one/halt"] {
      copied = petra.copy_line(line, from: "two/stop")
      expect is_ready_with(copied, for_both) and copied.json_at("flagged") == "[]"
    }
  })
}

test "a flag that a copy gets later isn't passed on to a copy of it" {
  with_server(() => {
    petra = copied_to_a_smaller_gate(layla_alone)
    expect petra.copy_line("three/wait", from: "two/stop").json_at("flagged") == "[]"
    petra.write("two", together("stop"))
    expect petra.read("two/stop").json_at("flagged") == to_two
    expect petra.copy_line("three/wait", from: "two/stop").json_at("flagged") == "[]"
  })
}

test "a copy that's then saved is passed on only for those who could hear that save" {
  with_server(() => {
    petra = copied_to_a_smaller_gate(layla_alone)
    petra.save("two/stop", for_both)
    expect petra.copy_line("three/wait", from: "two/stop").json_at("flagged") == to_two
  })
}

test "a line that gets a new id after a release can be copied to, and is flagged until the next" {
  with_server(() => {
    petra = two_gates()
    petra.save("two/stop", for_both)
    petra.release("two")
    petra.write("two", together("stop_2"))
    copied = petra.copy_line("two/stop_2", from: "two/stop")
    expect is_ready_with(copied, for_both) and copied.int_at("flagged.size") == 2

    petra.release("two")
    expect petra.read("two/stop_2").json_at("flagged") == "[]"
  })
}

test "a copy that would end a flag, by putting back the released wording, is refused" {
  with_server(() => {
    petra = two_gates()
    petra.save("two/stop", for_both)
    petra.release("two")
    petra.write("two", alone("stop"))
    petra.save("two/stop", for_anyone)
    petra.write("two", together("stop"))
    before = petra.read("two/stop")
    expect before.json_at("flagged") == to_two

    refused = petra.try_copy("two/stop", from: "one/halt")
    expect refused.status() == 409 and refused.text_at("error") == "revision_needed"
    expect petra.read("two/stop").body == before.body
  })
}

fn has_changed(reply: Reply) -> Bool {
  reply.status() == 409 and reply.text_at("error") == "line_changed"
}

test "a copy that names a revision doesn't overwrite a colleague's save" {
  with_server(() => {
    petra = two_gates()
    seen = petra.revision("two/stop")
    petra.save("two/stop", for_anyone)
    expect has_changed(petra.try_copy("two/stop", from: "one/halt", revision: seen))
    expect has_changed(petra.try_copy("two/stop", from: "nine/halt", revision: seen))
    expect petra.try_copy("two/gone", from: "one/halt", revision: seen).status() == 404
    expect petra.try_copy("two/stop", from: "two/stop", revision: seen).status() == 400
    expect is_ready_with(petra.read("two/stop"), for_anyone)

    now = petra.revision("two/stop")
    expect has_nothing_to_copy(petra.try_copy("two/stop", from: "nine/halt", revision: now))
    expect is_ready_with(petra.copy_line("two/stop", from: "one/halt", revision: now), for_both)
  })
}

test "saving the same variants for a new text isn't a change that a copy's revision guards" {
  with_server(() => {
    petra = two_gates()
    petra.save("two/stop", for_both)
    petra.write("two", together("stop", "Go!"))
    opened = petra.read("two/stop")
    expect opened.text_at("status") == "stale"

    seen = opened.text_at("revision")
    confirmed = petra.save("two/stop", for_both)
    expect confirmed.text_at("status") == "ready" and confirmed.text_at("revision") == seen

    petra.copy_line("two/stop", from: "one/halt", revision: seen)
    expect petra.read("two/stop").text_at("status") == "stale"
    draft = petra.draft("two")
    expect draft.status() == 409 and draft.text_at("error") == "not_ready"
  })
}

test "of two copies that name one revision at once, only one succeeds" {
  with_server(() => {
    petra = two_gates()
    petra.save("two/stop", for_anyone)
    petra.write("three", together("wait"))
    petra.save("three/wait", for_layla)
    seen = petra.revision("two/stop")
    lines = ["one/halt", "three/wait"]
    replies =
      simulate(only: [], () => tasks.map_index(2, i => petra.try_copy("two/stop", lines[i], seen)))

    winner = if replies[0].status() == 200 { 0 } else { 1 }
    expect replies[winner].status() == 200 and has_changed(replies[1 - winner])
    expect is_ready_with(petra.read("two/stop"), [for_both, for_layla][winner])
  })
}

test "a copy that names a revision undoes a wrong one, by putting back the released wording" {
  with_server(() => {
    petra = two_gates()
    petra.save("two/stop", for_both)
    petra.release("two")
    petra.write("three", alone("wait"))
    petra.save("three/wait", for_layla)
    wrong = petra.copy_line("two/stop", from: "three/wait", revision: petra.revision("two/stop"))
    expect wrong.json_at("flagged") == to_two

    refused = petra.try_copy("two/stop", from: "one/halt")
    expect refused.status() == 409 and refused.text_at("error") == "revision_needed"
    right = petra.copy_line("two/stop", from: "one/halt", revision: petra.revision("two/stop"))
    expect is_ready_with(right, for_both) and right.json_at("flagged") == "[]"
    expect petra.read("two/stop").body == right.body
  })
}

test "the released words for another text end no flag, so their copy needs no revision" {
  with_server(() => {
    petra = two_gates()
    petra.save("two/stop", for_both)
    petra.release("two")
    petra.write("one", together("halt", "Go!"))
    petra.save("one/halt", for_both)
    petra.write("two", alone("stop", "Go!"))
    petra.save("two/stop", for_anyone)
    petra.write("two", together("stop", "Go!"))

    named: Text? = if each(true, false) { petra.revision("two/stop") } else { none }
    copied = petra.copy_line("two/stop", from: "one/halt", revision: named)
    expect is_ready_with(copied, for_both) and copied.json_at("flagged") == to_two
  })
}

test "a save that races a copy doesn't overwrite it unseen" {
  with_server(() => {
    petra = two_gates()
    seen = petra.revision("two/stop")
    (copied, saved) = simulate(
      only: [],
      () => tasks.all(
        () => petra.try_copy("two/stop", from: "one/halt"),
        () => petra.try_save("two/stop", "Halt!", for_anyone, seen),
      ),
    )

    expect copied.status() == 200
    expect saved.status() == 200 or saved.text_at("error") == "line_changed"
    expect is_ready_with(petra.read("two/stop"), for_both)
  })
}

test "two lines that are copied to each other at once end up alike" {
  with_server(() => {
    petra = two_gates()
    petra.save("two/stop", for_anyone)
    lines = ["one/halt", "two/stop"]
    replies =
      simulate(only: [], () => tasks.map_index(2, i => petra.try_copy(lines[i], lines[1 - i])))

    variants = replies[0].json_at("variants")
    expect variants == for_both or variants == for_anyone
    expect is_ready_with(replies[1], variants)
    expect lines.all(line => is_ready_with(petra.read(line), variants))
  })
}
