#!/usr/bin/env python3
"""Runs the built server on real sockets and files, with games at the size limits."""
from games import (
    add_game, camp, go, go_to_chapter, lines, streets, write_long_chapter, write_long_chapters,
)
from harness import call, Server

LONG_CHAPTERS = 124  # of 2,000 lines each, which is just within the limit on a script
FACTS = [f"f{i}" for i in range(64)]


def cast(companion_count, facts=()):
    genders = ["masculine", "feminine", "feminine", "chosen"]
    return {
        "companions": [{"id": f"c{i}", "gender": genders[i % 4]} for i in range(companion_count)],
        "extras": [{"id": "seer", "gender": "chosen"}],
        "facts": list(facts),
    }


def recruiting(companion_count, then):
    """A chapter in which any of the companions may join, before the chapter `then`."""
    names = [f"c{i}" for i in range(companion_count)]
    return {"openings": [[]], "scenes": camp(names, go_to_chapter(then))}


def release_the_largest_chapter():
    game = add_game(cast(4))
    chapter = f"{game}/chapters/city"
    source = "a" * 2_000
    call("PUT", f"{game}/chapters/camp", recruiting(4, "city"), 204)

    # After a release of some other line, each of these is flagged in every combination.
    first = {"line": {"id": "first", "speakers": ["seer"], "text": "Hello"}}
    call("PUT", chapter, {"scenes": [{"id": "gate", "steps": [first]}]}, 204)
    call("PUT", f"{chapter}/lines/first/variants", {"source": "Hello", "variants": [{"text": "ب"}]})
    call("POST", f"{chapter}/releases", {"digest": call("GET", f"{chapter}/draft")["digest"]}, 201)
    call("PUT", chapter, {"scenes": [{"id": "gate", "steps": lines(2_000, text=source)}]}, 204)

    # 2,000 lines, each with 14 variants, come to nearly 8 MB of wording.
    needs = call("GET", f"{chapter}/lines/l0")["needs"]
    assert len(needs) == 14
    variants = [
        {"speaker": need["speaker"], "listeners": [need["listeners"]], "text": "ب" * 142}
        for need in needs
    ]
    for line in call("GET", f"{chapter}/lines")["lines"]:
        save = {"source": source, "revision": line["revision"], "variants": variants}
        call("PUT", f"{chapter}/lines/{line['id']}/variants", save)

    assert all(line["status"] == "ready" for line in call("GET", f"{chapter}/lines")["lines"])
    draft = call("GET", f"{chapter}/draft")
    assert [len(flag["combinations"]) for flag in draft["flagged"]] == [14] * 2_000
    call("POST", f"{chapter}/releases", {"digest": draft["digest"]}, 201)

    # The largest draft drops none of the largest release, and the smallest drops all of it.
    assert call("GET", f"{chapter}/draft")["dropped"] == []
    call("PUT", chapter, {"scenes": [{"id": "gate", "steps": [first]}]}, 204)
    assert call("GET", f"{chapter}/draft")["dropped"] == draft["flagged"]
    call("PUT", chapter, {"scenes": [{"id": "gate", "steps": lines(2_000, text=source)}]}, 204)

    longest = [dict(variant, text="ب" * 2_000) for variant in variants]
    call("PUT", f"{chapter}/lines/l0/variants", {"source": source, "variants": longest})
    assert call("GET", f"{chapter}/draft", status=409)["error"] == "chapter_too_large"

    # The longest variants are copied to the last line of the largest chapter, and its release.
    original = {"chapter": "city", "line": "l0"}
    copied = call("POST", f"{chapter}/lines/l1999/copy", original)
    assert copied["variants"] == longest and copied["status"] == "ready"
    guarded = dict(original, revision=copied["revision"])
    assert call("POST", f"{chapter}/lines/l1999/copy", guarded) == copied
    return chapter, draft["lines"]


def save_the_largest_cast():
    path = f"{add_game(cast(0))}/cast"
    crowd = {"companions": [], "extras": [{"id": f"e{i}", "gender": "chosen"} for i in range(240_000)]}
    call("PUT", path, crowd, 204)
    call("PUT", path, crowd, 204, if_match="*")
    assert call("PUT", path, crowd, 412, if_match='"another"')["error"] == "cast_changed"
    assert call("GET", path) == crowd


def follow_the_most_parties():
    game = add_game(cast(64))
    call("PUT", f"{game}/chapters/camp", recruiting(15, "city"), 204)
    assert call("GET", f"{game}/chapters/camp/scenes/camp/parties?limit=1000")["total"] == 2**15
    refusal = call("PUT", f"{game}/chapters/camp", recruiting(64, "city"), 422)
    assert refusal["error"] == "too_many_parties"

    # 1,024 parties each go on to every one of 1,400 scenes.
    call("PUT", f"{game}/chapters/camp", recruiting(10, "city"), 204)
    call("PUT", f"{game}/chapters/city", {"scenes": streets(1_400)}, 204)
    assert call("GET", f"{game}/chapters/city/scenes/s1399/parties")["total"] == 2**10


def refuse_too_many_scenes_or_chapters():
    game = add_game(cast(1))
    for count, status in [(500_001, 422), (499_000, 204)]:
        scenes = [{"id": f"{i:x}"} for i in range(count)]
        call("PUT", f"{game}/chapters/n0", {"scenes": scenes}, status)
    assert len(call("GET", f"{game}/chapters/n0")["scenes"]) == 499_000
    call("DELETE", f"{game}/chapters/n0", status=204)
    for i in range(501):
        call("PUT", f"{game}/chapters/n{i}", {"scenes": [{"id": "a"}]}, 204 if i < 500 else 422)


def list_the_most_unwritten_chapters():
    game = add_game(cast(0))
    names = [f"u{i:x}" for i in range(249_000)]
    scene = {"id": "gate", "branches": [go_to_chapter(name) for name in names]}
    for chapter in ["one", "two"]:
        call("PUT", f"{game}/chapters/{chapter}", {"scenes": [scene]}, 204)
    assert [each["unwritten"] for each in call("GET", f"{game}/chapters")["chapters"]] == [names] * 2


def follow_the_longest_script():
    game = add_game(cast(6))
    write_long_chapters(game, LONG_CHAPTERS, lines(2_000))
    refusal = write_long_chapter(game, LONG_CHAPTERS, lines(2_000), 422)
    assert refusal["error"] == "script_too_large"

    # This one change gives every line of the game new combinations.
    call("PUT", f"{game}/chapters/camp", recruiting(5, "n0"), 204)
    chapters = call("GET", f"{game}/chapters")["chapters"]
    assert sum(chapter["not_ready"] for chapter in chapters) == LONG_CHAPTERS * 2_000


def follow_the_most_crowded_lines():
    game = add_game(cast(0))
    names = [f"{i:064}" for i in range(200)]
    extras = [{"id": name, "gender": "feminine"} for name in names]
    call("PUT", f"{game}/cast", {"extras": extras}, 204)

    # Lines with 100 speakers and 100 listeners each, up to the limit on a script.
    crowd = {"speakers": names[:100], "listeners": names[100:], "text": "Hello"}
    scene = {"id": "market", "steps": [{"line": dict(crowd, id=f"l{i}")} for i in range(600)]}
    for i in range(4):
        call("PUT", f"{game}/chapters/n{i}", {"openings": [[]], "scenes": [scene]}, 204)
    assert call("GET", f"{game}/chapters/n3/lines/l599")["needs"] == [
        {"speaker": "feminine", "listeners": "feminine_plural", "example_party": []}
    ]


def ask(name, facts):
    return {"line": {"id": name, "speakers": ["seer"], "if_set": facts, "text": "Hello"}}


def quests(count, then):
    """Quests that may each set their own fact, ask about it, and go on to the scene `then(i)`."""
    scenes = []
    for i, fact in enumerate(FACTS[:count]):
        scenes += [
            {"id": f"q{i}", "branches": [go(f"won{i}"), go(f"end{i}")]},
            {"id": f"won{i}", "steps": [{"set": fact}], "branches": [go(f"end{i}")]},
            {"id": f"end{i}", "steps": [ask(fact, [fact])], "branches": [go(then(i))]},
        ]
    return scenes


def expect_to_fit(game, scenes, fits):
    chapter = {"openings": [[]], "scenes": scenes}
    refusal = call("PUT", f"{game}/chapters/one", chapter, 204 if fits else 422)
    assert fits or refusal["error"] == "too_many_parties"


def full_camp(count, rest):
    """Scenes in which any 3 of the companions may make up the party, before the scene `road`."""
    scenes = [{"id": "camp", "branches": [go("road")]}]
    for name in [f"c{i}" for i in range(count)]:
        scenes[0]["branches"] += [go(f"join-{name}", max_party=2), go(f"leave-{name}")]
        scenes += [
            {"id": f"{step}-{name}", "steps": [{step: name}], "branches": [go("camp")]}
            for step in ["join", "leave"]
        ]
    return scenes + rest


def follow_what_the_readme_says_will_fit():
    game = add_game(cast(64, FACTS))
    for asked, fits in [(12, True), (13, False), (64, False)]:
        epilogue = {"id": "q64", "steps": [ask("epilogue", FACTS[:asked])]}
        expect_to_fit(game, quests(64, lambda i: f"q{i + 1}") + [epilogue], fits)
    assert call("GET", f"{game}/chapters/one/scenes/q64/parties")["total"] == 1

    for count, fits in [(14, True), (15, False)]:
        town = {"id": "town", "branches": [go(f"q{i}") for i in range(count)]}
        expect_to_fit(game, [town] + quests(count, lambda _: "town"), fits)

    expect_to_fit(game, full_camp(40, [{"id": "road"}]), True)
    assert call("GET", f"{game}/chapters/one/scenes/road/parties")["total"] == 10_701
    expect_to_fit(game, full_camp(64, [{"id": "road"}]), False)

    for count, fits in [(4, True), (5, False)]:
        road = [{"id": "road", "branches": [go("q0")]}] + quests(count, lambda i: f"q{i + 1}")
        feast = {"id": f"q{count}", "steps": lines(1_990) + [ask("epilogue", FACTS[:count])]}
        expect_to_fit(game, full_camp(12, road + [feast]), fits)


def scenes_in_a_row(steps, per_scene, branch_count, then):
    """Divides the steps among scenes that lead on to each other, and at last to the chapter `then`."""
    starts = range(0, len(steps), per_scene)
    onward = [go(f"s{at}") for at in starts[1:]] + [go_to_chapter(then)]
    return [
        {"id": f"s{at}", "steps": steps[at:at + per_scene], "branches": [branch] * branch_count}
        for at, branch in zip(starts, onward)
    ]


def follow_as_many_lines_as_the_readme_says():
    """Each of its figures is right to within a thousand lines."""
    for thousands, companion_count, per_scene, branch_count, speakers in [
        (49, 12, 1_000, 1, ["seer"]),
        (20, 12, 10, 2, ["seer"]),
        (12, 12, 5, 2, ["seer"]),
        (7, 12, 1_000, 1, [f"c{i}" for i in range(12)]),
        (10, 20, 1_000, 1, ["seer"]),
    ]:
        game = add_game(cast(companion_count))
        steps = [{"line": dict(step["line"], speakers=speakers)} for step in lines(1_000)]
        for i in range(thousands + 1):
            scenes = scenes_in_a_row(steps, per_scene, branch_count, f"n{i + 1}")
            call("PUT", f"{game}/chapters/n{i}", {"scenes": scenes}, 204)

        # The party sets out from the first of those chapters, or from the third.
        for first, fits in [("n0", False), ("n2", True)]:
            road = {"id": "road", "branches": [go_to_chapter(first)]}
            expect_to_fit(game, full_camp(companion_count, [road]), fits)


def find_where_the_most_facts_matter():
    game = add_game(cast(0, FACTS))

    # Only the last of 150,000 scenes in a row asks, whichever way round they're listed.
    row = [{"id": f"{i:x}", "branches": [go(f"{i + 1:x}")]} for i in range(150_000)]
    row.append({"id": f"{len(row):x}", "steps": [ask("last", FACTS)]})
    row[0]["steps"] = [{"set": fact} for fact in FACTS]
    for scenes in [row, row[:1] + row[:0:-1]]:
        expect_to_fit(game, scenes, True)
        assert call("GET", f"{game}/chapters/one/lines/last")["status"] == "incomplete"

    # 150,000 scenes lead to a town, which learns of the facts that matter one at a time.
    town = {"id": "town", "branches": [go(f"q{fact}") for fact in FACTS]}
    asking = [{"id": f"q{fact}", "steps": [ask(fact, [fact])]} for fact in FACTS]
    roads = [{"id": f"{i:x}", "branches": [go("town")]} for i in range(150_000)]
    expect_to_fit(game, [town] + asking + roads, True)
    expect_to_fit(game, roads + asking + [town], True)


def count_the_facts_that_conditions_list():
    game = add_game(cast(0, FACTS))
    asks = {"if_set": FACTS[:50] * 2, "if_clear": FACTS[50:60] * 10}
    steps = [{"line": dict(step["line"], **asks)} for step in lines(2_000)]
    call("PUT", f"{game}/chapters/n0", {"scenes": [{"id": "gate", "steps": steps}]}, 204)

    # That had 404,001 parts, and this has a scene and its steps.
    for count, status in [(95_998, 204), (95_999, 422)]:
        scene = {"id": "gate", "steps": [{"clear": "f0"}] * count}
        refusal = call("PUT", f"{game}/chapters/n1", {"scenes": [scene]}, status)
    assert refusal["error"] == "script_too_large"


with Server() as server:
    released, table = release_the_largest_chapter()
    save_the_largest_cast()
    follow_the_most_parties()
    follow_the_longest_script()
    follow_the_most_crowded_lines()
    follow_what_the_readme_says_will_fit()
    follow_as_many_lines_as_the_readme_says()
    find_where_the_most_facts_matter()
    count_the_facts_that_conditions_list()
    refuse_too_many_scenes_or_chapters()
    list_the_most_unwritten_chapters()

    server.kill_and_restart()
    assert call("GET", f"{released}/table")["lines"] == table
    first, last = (call("GET", f"{released}/lines/{line}") for line in ["l0", "l1999"])
    assert last["variants"] == first["variants"]
    server.stop_cleanly()
