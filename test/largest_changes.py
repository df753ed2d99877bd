#!/usr/bin/env python3
"""Makes small changes to the built server's largest games, that change all that's found in them."""
from games import add_game, camp, go, go_to_chapter, lines, streets, write_long_chapters
from harness import call, Server

COMPANIONS = [f"c{i}" for i in range(1, 64)] + ["hero"]

# Between them, these parties hear the hero in all 14 combinations.
OPENINGS = [["hero"] + COMPANIONS[:count] for count in range(4)]


def cast(companions):
    return {"companions": [{"id": name, "gender": "chosen"} for name in companions]}


def add_long_game(chapter_count):
    """In each of its chapters, the hero says 2,000 lines. No play reaches them yet."""
    game = add_game(cast(COMPANIONS))
    write_long_chapters(game, chapter_count, lines(2_000, "hero", "Hi"))
    return game


def prologue(openings):
    return {"openings": openings, "scenes": [{"id": "s", "branches": [go_to_chapter("n0")]}]}


def expect_all_needed(chapter):
    assert [len(line["missing"]) for line in call("GET", f"{chapter}/lines")["lines"]] == [14] * 2_000


def reach_a_long_script():
    game = add_long_game(120)
    call("PUT", f"{game}/chapters/start", prologue(OPENINGS), 204)
    expect_all_needed(f"{game}/chapters/n119")
    return game


def edit_its_openings(game):
    call("PUT", f"{game}/chapters/extra", prologue([["hero", "c9"]]), 204)
    call("DELETE", f"{game}/chapters/extra", status=204)
    call("PUT", f"{game}/chapters/start", prologue(OPENINGS + [["hero", "c20"]]), 204)


def town(street_count):
    """Any of ten companions may join the hero, and each party goes on to every street."""
    return {"scenes": camp(COMPANIONS[-11:-1], go("gate")) + streets(street_count)}


def entrance(openings):
    """Leads to the long chapters, and takes any party of one to the town."""
    chapter = prologue(openings)
    chapter["scenes"][0]["branches"].append(go_to_chapter("town", max_party=1))
    return chapter


def change_all_that_the_limits_allow():
    """Has each kind of write change what's found for the most lines and parties at once."""
    game = add_long_game(124)
    call("PUT", f"{game}/chapters/town", town(1_280), 204)
    call("PUT", f"{game}/chapters/start", entrance(OPENINGS), 204)

    # This chapter's parties come first, so they're the examples until it's deleted.
    call("PUT", f"{game}/chapters/first", prologue([["hero", "c9"]]), 204)
    assert call("PUT", f"{game}/chapters/town", town(1_350), 422)["error"] == "too_many_parties"
    assert call("PUT", f"{game}/chapters/more", town(800), 422)["error"] == "script_too_large"
    call("DELETE", f"{game}/chapters/first", status=204)

    # Every party is another set of places in this cast, which is nearly as long as a body may be.
    crowd = [{"id": f"{i:064}", "gender": "chosen"} for i in range(88_000)]
    call("PUT", f"{game}/cast", dict(cast(COMPANIONS[-2::-1] + ["hero"]), extras=crowd), 204)
    return game


with Server() as server:
    fullest_game = change_all_that_the_limits_allow()
    long_game = reach_a_long_script()
    server.kill_and_restart()
    expect_all_needed(f"{fullest_game}/chapters/n123")
    assert call("GET", f"{fullest_game}/chapters/town/scenes/s1279/parties")["total"] == 2**10
    expect_all_needed(f"{long_game}/chapters/n119")
    edit_its_openings(long_game)
