# Dialogue for Every Listener

An HTTP service that releases a game's Arabic dialogue only when each line has wording for every
speaker and listener combination that can reach it. Writers supply branching scenes, in which
companions join and leave. The service follows them, and tells translators which variants are
missing. Reviewers release chapters, and the client fetches their tables.

## Running it

    stet build
    ADMIN_NAME=admin ADMIN_PASSWORD='a long password' tmp/main

It listens on `HOST`:`PORT` (127.0.0.1:8080), and keeps its data in the folder `DATA` (data).
Here the admin takes every role, and releases a chapter of one line:

```sh
api() { curl -s "127.0.0.1:8080$2" -X "$1" -H "Authorization: Bearer $token" ${3:+--json "$3"}; echo; }
field() { sed -E "s/.*\"$1\":\"([^\"]*)\".*/\1/"; }

token=$(curl -s 127.0.0.1:8080/login --json '{"name": "admin", "password": "a long password"}' | field token)
game=/games/$(api POST /games '{"title": "Petra"}' | field id)
api PUT $game/team/admin '{"roles": ["writer", "translator", "reviewer"]}'

api PUT $game/cast '{
  "companions": [{"id": "layla", "gender": "feminine"}, {"id": "omar", "gender": "masculine"}],
  "extras": [{"id": "guard", "gender": "masculine"}]}'
api PUT $game/chapters/one '{"openings": [["layla"]], "scenes": [
  {"id": "road", "branches": [{"to": {"scene": "inn"}}, {"to": {"scene": "gate"}}]},
  {"id": "inn", "steps": [{"join": "omar"}], "branches": [{"to": {"scene": "gate"}}]},
  {"id": "gate", "steps": [{"line": {"id": "halt", "speakers": ["guard"], "text": "Halt!"}}]}]}'

# The guard meets Layla alone or with Omar, so two combinations are missing.
api GET $game/chapters/one/lines/halt
api PUT $game/chapters/one/lines/halt/variants '{"source": "Halt!", "variants": [
  {"listeners": ["feminine_singular"], "text": "قفي!"},
  {"listeners": ["masculine_dual"], "text": "قفا!"}]}'

digest=$(api GET $game/chapters/one/draft | field digest)
api POST $game/chapters/one/releases "{\"digest\": \"$digest\"}"
api GET $game/chapters/one/table
```

## Scripts and variants
- **The cast.** `companions` join and leave the party, and the player's character is one of them.
  `extras` are present for any line that names them. A `gender` is `masculine`, `feminine`, or
  `chosen` if the player picks it, and then both need wording.
- **A chapter.** A play may begin at its first scene with any party in `openings`, or arrive there
  from another chapter. A scene's `steps` are `join`, `leave` and `line`. After them, the player
  may take any of its `branches`, to `{"scene": id}` in the same chapter or to `{"chapter": id}`.
- **A condition.** A branch or a line may list companions who have to be `present` or `absent`.
- **A line.** Any of its `speakers` who is present may say it, and if none is, it's skipped. It's
  heard by the other `listeners` who are present. Leave that out for the whole party, or send `[]`
  for a line that's said to nobody.
- **A combination** has a `speaker`, who is `masculine` or `feminine`, and `listeners`, who are
  `nobody`, or `masculine_` or `feminine_` and then `singular`, `dual` or `plural`. A mixed group
  is masculine.
- **A variant** may name a `speaker` and a list of `listeners`. What it leaves out, it suits any of.
- **A line's report** lists the reachable combinations that are `missing` a variant, `ambiguous`
  between several, or `flagged` as new. Its `status` is `ready`, `incomplete`, `unreachable`, or
  `stale` if its text has changed since it was translated.
- **A released table** has each reachable line's variants, and the `combinations` that select each.

## Routes
`POST /join` and `POST /login` take a `name` and a `password`, and return a bearer `token`.
`POST /logout` ends its session, and `DELETE /me` its account. An account can do nothing until an
admin gives it roles in a game. Below, "drafts" means a writer, a translator or a reviewer.

| Route | Who | What |
|-|-|-|
| `POST /games` | admin | Adds a game |
| `GET /games` | signed in | Lists the caller's games, or all of them for an admin |
| **Under `/games/:game`** | | |
| `GET /team`, `PUT /team/:name` | admin | `roles`: `writer`, `translator`, `reviewer`, `client`. None removes the member |
| `GET /cast`, `PUT /cast` | drafts, writer | The cast |
| `GET /chapters` | drafts | How many lines in each chapter are flagged, not ready or unreachable |
| `GET /releases` | team | Each chapter's last release |
| **Under `/games/:game/chapters/:chapter`** | | |
| `GET`, `PUT`, `DELETE` | drafts, writer | The chapter's script. A write may send its ETag in `If-Match` |
| `GET /scenes/:scene/parties` | drafts | The parties that can begin the scene, paged by `from` and `limit` |
| `GET /lines` | drafts | Each line's report |
| `GET /lines/:line` | drafts | The same, with its variants, and a party for each combination that it needs |
| `PUT /lines/:line/variants` | translator | Replaces the variants. `source` is the text that they translate |
| `GET /draft` | drafts | The table that would be released and its `digest`, or 409 if it isn't ready |
| `POST /releases` | reviewer | Releases the draft that has this `digest` |
| `GET /table`, `GET /releases/:number` | team | The last table, or an earlier one. They honor `If-None-Match` |

A refusal has an `error` code and a `message`, and often the `field` that's wrong. NOTES.md has the
size limits.

## What's proved, and what's only tested
Proved, for every input:
- For any script that it accepts, the search finds exactly the combinations that some play, of any
  length, can bring to each line. The parts of a play are only tested: looking up names, joining and
  leaving, conditions, counting listeners, and the table of grammatical forms. So are the limit on
  its work, and storing its findings with the right lines.
- Given those findings, a chapter's wording is finished if and only if each reachable combination
  has exactly one variant, written for the line's present text. In that wording, each reachable
  combination selects exactly one variant, which was written for it, and any other selects none.
  Whether one variant suits one combination is only tested, as are the routes that save and send it.
- The missing, ambiguous and flagged combinations are exactly the reachable ones that have no
  variant, that have several, and that are new. Looking up the earlier release is only tested.
- No route changes or removes a release. Only a game's writers change its script, only its
  translators its variants, and only its reviewers add a release.
- A stored script, variant or release is opened only for a member of its game's team, and only a
  release for someone who is just its client.

Checked at every change: only an admin adds a game or gives a role.

Tested: made-up games are played in every way by a separate, plain model, and the server's tables
and flags have to agree with it through a series of edits. Other tests cover the reviewer's digest,
each route as each role, races, crashes and a failing disk. test/run.py runs the built server at its
size limits.
