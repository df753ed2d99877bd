import random
import tasks
import server/scenarios { Reply }
import ./grammar { all_combinations }
import ./main { with_server }
import ./model { label }
import ./replies { lines_in, reports_in }
import ./samples {
  alone, city, for_anyone, for_both, for_layla, longer_desert, small_cast, to_two, together,
  translate_game, two_gates, write_game, write_small_game,
}
import ./script { Chapter }
import ./script_json { chapter, gate, go, go_to_chapter, no_openings, say, scene, step }
import ./studio { new_game, open_studio, Studio }

with scenarios

test "a reviewer releases a finished chapter, and the client fetches its table" {
  with_server(() => {
    petra = translate_game("petra")
    expect petra.fetch("city").status() == 404
    released = petra.release("city")
    expect released.int_at("number") == 1

    table = petra.fetch("city")
    expect table.int_at("lines.size") == 3
      and table.json_at("lines") == petra.draft("city").json_at("lines")
    expect table.json_at("lines.1")
      == `{"id":"wait","variants":[{"combinations":`
        + `[{"speaker":"masculine","listeners":"feminine_singular"}],"text":"انتظري هنا."}]}`

    cached = petra.client.with_header("if-none-match", table.header("etag"))
    expect cached.get("{petra.game}/chapters/city/table").status() == 304
  })
}

test "a chapter isn't released with a gap, an overlap or a stale line" {
  with_server(() => {
    petra = translate_game("petra")
    digest = petra.digest("city")
    match each(0..3) {
      0 => petra.write("desert", longer_desert())
      1 => petra.save("city/halt", `[{"text":"قفا!"},{"text":"قفا!"}]`)
      else => petra.write("city", city(say("halt", text: "Go!")))
    }

    refused = petra.try_release("city", digest)
    expect refused.status() == 409 and refused.text_at("error") == "not_ready"
    expect petra.fetch("city").status() == 404
  })
}

test "a chapter that no play reaches isn't released" {
  with_server(() => {
    petra = write_game("petra")
    petra.delete("desert")
    expect petra.try_release("city", "").text_at("error") == "nothing_to_release"
  })
}

test "an edit that the reviewer hasn't read isn't released" {
  with_server(() => {
    petra = translate_game("petra")
    digest = petra.digest("city")
    expect petra.save("city/halt", `[{"text":"توقفا!"}]`).text_at("status") == "ready"
    expect petra.try_release("city", digest).text_at("error") == "draft_changed"
    expect petra.fetch("city").status() == 404
  })
}

test "the draft shows the reviewer its flags, which don't hold up a release" {
  with_server(() => {
    petra = write_small_game()
    expect petra.try_save("one/halt", "Halt!", for_layla).status() == 200
    expect petra.draft("one").json_at("flagged") == "[]"
    petra.release("one")

    petra.write("one", together("halt"))
    flagged = petra.draft("one")
    expect flagged.json_at("flagged")
      == `[{"id":"halt","combinations":[{"speaker":"masculine","listeners":"masculine_dual"}]}]`
    petra.release("one")
    expect not petra.fetch("one").contains("flagged")

    released = petra.draft("one")
    expect released.json_at("flagged") == "[]"
      and released.text_at("digest") == flagged.text_at("digest")
  })
}

// Omar joins Layla, and they go on to this chapter.
fn road_to(next: Str) -> Text {
  chapter([scene("road", [step("join", "omar")], [go_to_chapter(next)])])
}

const stop = say("stop")
const you = say("you", `"present":["omar"]`)

// Returns a game whose chapter "two" is released for Layla, and for Omar if he comes from "one".
fn released_gate() -> Studio {
  petra = new_game(small_cast)
  petra.write("one", road_to("two"))
  petra.write("two", gate([stop, you]))
  petra.save("two/stop", for_both)
  petra.save("two/you", for_both)
  expect petra.draft("two").json_at("dropped") == "[]"
  petra.release("two")
  petra
}

fn Studio.unwritten(self) -> List<Text> {
  listed = @writer.get("{@game}/chapters")
  List.filled_by(listed.int_at("chapters.size"), at => listed.json_at("chapters.{at}.unwritten"))
}

fn loss(line: Str, combinations: Str) -> Text {
  "\{\"id\":\"{line}\",\"combinations\":{combinations}}"
}

const to_her_and_two = `[{"speaker":"masculine","listeners":"feminine_singular"},`
  + `{"speaker":"masculine","listeners":"masculine_dual"}]`

test "a misspelled branch is listed, and a draft shows the wording that it takes from players" {
  with_server(() => {
    petra = released_gate()
    petra.write("one", road_to("Two"))
    expect petra.unwritten() == [`["Two"]`, "[]"]
    expect petra.draft("two").json_at("flagged") == "[]"
    expect petra.draft("two").json_at("dropped") == "[{loss("stop", to_two)},{loss("you", to_two)}]"

    petra.write("one", road_to("two"))
    expect petra.unwritten() == ["[]", "[]"] and petra.draft("two").json_at("dropped") == "[]"
    expect petra.digest("two") == petra.fetch("two").text_at("digest")
  })
}

test "a deleted line drops all of its wording, which doesn't hold up a release" {
  with_server(() => {
    petra = released_gate()
    petra.write("two", gate([you]))
    draft = petra.draft("two")
    expect draft.json_at("dropped") == "[{loss("stop", to_her_and_two)}]"

    petra.release("two")
    expect not petra.fetch("two").contains("dropped")
    expect petra.draft("two").json_at("dropped") == "[]"
    expect petra.digest("two") == draft.text_at("digest")

    petra.delete("two")
    expect petra.unwritten() == [`["two"]`]
  })
}

test "an approval names only the digest, whatever has been released since the draft was read" {
  with_server(() => {
    petra = two_gates()
    petra.write("one", alone("halt"))
    seen = petra.draft("one")
    expect seen.json_at("dropped") == "[]"

    petra.write("one", together("halt"))
    petra.release("one")
    petra.write("one", alone("halt"))
    expect petra.draft("one").json_at("dropped") == "[{loss("halt", to_two)}]"
    released = petra.try_release("one", seen.text_at("digest"))
    expect released.status() == 201 and released.int_at("number") == 2
  })
}

test "dropped lines are in the order of the release, and their combinations in that of flags" {
  with_server(() => {
    petra = released_gate()
    petra.write("two", gate([you, stop]))
    petra.save(
      "two/stop",
      `[{"listeners":["masculine_dual"],"text":"قفا!"},`
        + `{"listeners":["feminine_singular"],"text":"قفي!"}]`,
    )
    petra.release("two")

    petra.write("one", road_to("Two"))
    petra.write("two", gate([say("stop_2"), you]))
    petra.save("two/stop_2", for_both)
    expect petra.draft("two").json_at("dropped")
      == "[{loss("you", to_two)},{loss("stop", to_her_and_two)}]"
  })
}

test "each unwritten chapter is listed once, as it's first named, even if no play can go there" {
  with_server(() => {
    petra = write_small_game()
    shut = go_to_chapter("z", `"present":["omar"],"absent":["omar"]`)
    first = scene("a", [], [shut, go_to_chapter("one"), go_to_chapter("two"), go("b")])
    second = scene("b", [], [go_to_chapter("a"), go_to_chapter("z")])
    petra.write("two", chapter([first, second], no_openings))

    // Another game's chapter is no part of this script.
    open_studio("jerash").write("z", gate([], no_openings))
    expect petra.unwritten() == ["[]", `["z","a"]`]
  })
}

test "each release stays as it was, whatever happens to its chapter" {
  with_server(() => {
    petra = translate_game("petra")
    petra.release("city")
    first = petra.fetch("city").body

    petra.save("city/halt", `[{"text":"توقفا!"}]`)
    expect petra.fetch("city").body == first
    expect petra.release("city").int_at("number") == 2
    petra.delete("city")

    expect petra.fetch("city").text_at("lines.0.variants.0.text") == "توقفا!"
    expect petra.client.get("{petra.game}/chapters/city/releases/1").body == first
    listed = petra.client.get("{petra.game}/releases")
    expect listed.int_at("releases.size") == 1 and listed.int_at("releases.0.number") == 2
  })
}

test "a table's ETag has its number, so the same wording in a later release is sent again" {
  with_server(() => {
    petra = two_gates()
    petra.save("two/stop", for_both)
    petra.release("two")
    digest = petra.release("one").text_at("digest")
    etag = petra.fetch("one").header("etag")
    expect etag == "\"1-{digest}\""

    for variants in [for_anyone, for_both] {
      petra.save("one/halt", variants)
      petra.release("one")
    }

    (cached, path) = (petra.client.with_header("if-none-match", etag), petra.chapter_path("one"))
    table = cached.get("{path}/table")
    expect table.status() == 200 and table.int_at("number") == 3
    expect table.text_at("digest") == digest
    expect [1, 0, 4].map(number => cached.get("{path}/releases/{number}").status())
      == [304, 404, 404]

    listed = petra.client.get("{petra.game}/releases")
    expect listed.int_at("releases.size") == 2
    expect listed.text_at("releases.0.chapter") == "one" and listed.int_at("releases.0.number") == 3
    expect listed.text_at("releases.1.chapter") == "two" and listed.int_at("releases.1.number") == 1
  })
}

test "when two reviewers approve one draft at once, it's released once" {
  with_server(() => {
    petra = translate_game("petra")
    digest = petra.digest("city")
    replies = simulate(only: [], () => tasks.map_index(2, _ => petra.try_release("city", digest)))
    expect replies.map(reply => reply.status()).sorted() == [200, 201]
    expect replies.all(reply => reply.int_at("number") == 1)
  })
}

test "a release that races a writer and a translator has what was approved, or is refused" {
  with_server(() => {
    petra = translate_game("petra")
    approved = petra.draft("city")
    replies = simulate(only: [], () => tasks.map_index(3, i => match i {
      0 => petra.try_write("desert", longer_desert())
      1 => petra.save("city/peace", `[{"text":"مرحباً."}]`)
      else => petra.try_release("city", approved.text_at("digest"))
    }))

    expect replies[0].status() == 204 and replies[1].status() == 200
    flagged = petra.reviewer.get("{petra.game}/chapters").int_at("chapters.0.flagged")
    if replies[2].status() == 201 {
      expect petra.fetch("city").json_at("lines") == approved.json_at("lines") and flagged == 2
    } else {
      expect replies[2].status() == 409 and petra.fetch("city").status() == 404 and flagged == 2
    }
  })
}

test "whatever fails, an acknowledged release is kept, and a script never parts from its flags" {
  set_time_limit(120s)
  with_server(() => {
    petra = translate_game("petra")
    approved = petra.draft("city")
    (released, rewritten) = simulate(() => {
      first = petra.try_release("city", approved.text_at("digest"))
      (first, petra.try_write("desert", longer_desert()))
    })

    table = petra.fetch("city")
    if released.end is :status(201) or table.status() != 404 {
      expect table.int_at("number") == 1 and table.json_at("lines") == approved.json_at("lines")
    }

    is_longer =
      petra.writer.get("{petra.game}/chapters/desert").int_at("scenes.1.branches.size") == 2
    if rewritten.end is :status(204) { expect is_longer }
    flagged = petra.reviewer.get("{petra.game}/chapters").int_at("chapters.0.flagged")
    expect flagged == if is_longer { 2 } else { 0 }
  })
}

// Gives each line a variant for every combination, whose text is its label, and releases the
// chapter. Returns the texts in its table, having checked that each is under its own combination.
fn translate_and_release(studio: Studio, chapter: Str, listed: Reply) -> List<Text> {
  for at, line in reports_in(listed) {
    if line.missing.is_empty() { continue }
    variants = all_combinations.map(each => wording.Variant {
      speaker: each.speaker,
      listeners: [each.listeners],
      text: label(chapter, line.id, each),
    })

    revision = listed.text_at("lines.{at}.revision")
    saved = studio.try_save("{chapter}/{line.id}", "Hello", json.encode(variants), revision)
    expect saved.status() == 200
  }

  expect studio.try_release(chapter, studio.digest(chapter)).status() is 200 | 201

  lines_in(studio.fetch(chapter)).flat_map(line => line.variants.map(variant => {
    expect variant.combinations.map(each => label(chapter, line.id, each)) == [variant.text]
    copy variant.text
  }))
}

test "through any changes, tables have just what can be heard, and all that's new is flagged" {
  set_time_limit(120s)
  seed = each(0..12)
  with_server(() => {
    studio = open_studio("petra")
    var rng = random.new(u64(seed)), players = model.any_cast(edit rng)
    var chapters = Map<Text, Frozen<Chapter>>(), tables = Map<Text, List<Text>>()
    studio.set_cast(json.encode(players))

    for _ in 0..10 {
      changed = model.chapter_ids[rng.below(3)]
      match rng.below(6) {
        0 => {
          players = model.any_cast(edit rng)
          studio.set_cast(json.encode(players))
        }
        1 if chapters.has(changed) => {
          _ = chapters.swap_remove(changed)
          studio.delete(changed)
        }
        else => {
          chapters[changed] = Frozen.of(model.any_chapter(edit rng))
          studio.write(changed, json.encode(chapters[changed]))
        }
      }

      all_heard = model.play_every_way(players, chapters)
      for id, _ in chapters {
        heard = all_heard.filter(each => each.starts_with("{id}/"))
        listed = studio.list_lines(id)
        if tables.get(id) is some(table) {
          flagged =
            reports_in(listed).flat_map(line => line.flagged.map(each => label(id, line.id, each)))
          expect flagged.sorted() == heard.filter(each => not table.has(each))
        }

        if not heard.is_empty() {
          tables[id] = translate_and_release(studio, id, listed).sorted()
          expect tables[id] == heard
        }
      }
    }
  })
}
