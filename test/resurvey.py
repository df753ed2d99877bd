#!/usr/bin/env python3
"""Makes small changes to the built server's largest games, that change all that's found in them."""
from harness import call, log_in, restart, start

COMPANIONS = [f"c{i}" for i in range(1, 64)] + ["hero"]

# Between them, these parties hear the hero in all 14 combinations.
OPENINGS = [["hero"] + COMPANIONS[:count] for count in range(4)]


def cast(companions):
    return {"companions": [{"id": name, "gender": "chosen"} for name in companions]}


def add_game():
    game = "/games/" + call("POST", "/games", {"title": "Petra"}, 201)["id"]
    call("PUT", f"{game}/team/admin", {"roles": ["writer"]})
    call("PUT", f"{game}/cast", cast(COMPANIONS), 204)
    return game


def write_long_chapters(game, count):
    """Writes `n0` and those that follow it, in each of which the hero says 2,000 lines."""
    steps = [{"line": {"id": f"l{i}", "speakers": ["hero"], "text": "Hi"}} for i in range(2_000)]
    for i in range(count):
        scene = {"id": "road", "steps": steps, "branches": [{"to": {"chapter": f"n{i + 1}"}}]}
        call("PUT", f"{game}/chapters/n{i}", {"scenes": [scene]}, 204)


def prologue(openings):
    return {"openings": openings, "scenes": [{"id": "s", "branches": [{"to": {"chapter": "n0"}}]}]}


def expect_all_needed(chapter):
    assert [len(line["missing"]) for line in call("GET", f"{chapter}/lines")["lines"]] == [14] * 2_000


server = start()
try:
    log_in()
    game = add_game()
    write_long_chapters(game, 120)
    call("PUT", f"{game}/chapters/start", prologue(OPENINGS), 204)
    expect_all_needed(f"{game}/chapters/n119")

    server = restart(server)
    expect_all_needed(f"{game}/chapters/n119")
    call("PUT", f"{game}/chapters/extra", prologue([["hero", "c9"]]), 204)
    call("DELETE", f"{game}/chapters/extra", status=204)
    call("PUT", f"{game}/chapters/start", prologue(OPENINGS + [["hero", "c20"]]), 204)
finally:
    server.kill()
