"""Builds the large games of the scripts in this folder."""
from harness import call


def add_game(cast):
    """Returns the path of a new game, in which the admin does everyone's work."""
    game = "/games/" + call("POST", "/games", {"title": "Petra"}, 201)["id"]
    call("PUT", f"{game}/team/admin", {"roles": ["writer", "translator", "reviewer"]})
    call("PUT", f"{game}/cast", cast, 204)
    return game


def go(scene, **condition):
    return dict(condition, to={"scene": scene})


def go_to_chapter(chapter, **condition):
    return dict(condition, to={"chapter": chapter})


def lines(count, speaker="seer", text="Hello"):
    return [{"line": {"id": f"l{i}", "speakers": [speaker], "text": text}} for i in range(count)]


def camp(names, way_out):
    """Scenes in which any of these companions may join, before the branch `way_out`."""
    tents = [{"id": name, "steps": [{"join": name}], "branches": [go("camp")]} for name in names]
    return [{"id": "camp", "branches": [go(name) for name in names] + [way_out]}] + tents


def streets(count):
    """The scene `gate`, and the empty scenes `s0` and on, to each of which it has a branch."""
    names = [f"s{i}" for i in range(count)]
    return [{"id": "gate", "branches": [go(name) for name in names]}] + [{"id": name} for name in names]


def write_long_chapter(game, number, steps, status=204):
    """Writes one of the chapters `n0` and on, each of which leads to the next."""
    scene = {"id": "road", "steps": steps, "branches": [go_to_chapter(f"n{number + 1}")]}
    return call("PUT", f"{game}/chapters/n{number}", {"scenes": [scene]}, status)


def write_long_chapters(game, count, steps):
    for number in range(count):
        write_long_chapter(game, number, steps)
