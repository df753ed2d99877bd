# Dialogue for Every Listener

This is an HTTP service for a studio that translates games into Arabic. In Arabic, a line's wording
can depend on the speaker's gender, and on whether one, two or more men or women are addressed. In a
game where companions join and leave, it's hard to tell by hand which of those a line needs.

Writers give the service their branching scenes. It follows every path through them, and tells the
translators which wordings, or *variants*, each line still lacks. A reviewer can release a chapter only
when every line has exactly one variant for each speaker and listeners that can reach it. The studio's
client then fetches the chapter's table of dialogue.

## Running it
Build the server, and start it with a name and a password for its first admin:

    stet build
    ADMIN_NAME=admin ADMIN_PASSWORD='a long password' tmp/main

It listens on 127.0.0.1:8080 and keeps its data in the folder `data`, unless you set `HOST`, `PORT` or
`DATA`. For a build to deploy, run `stet release`.

Leave it running, and paste this into another terminal, which needs curl 7.82 or later. The admin takes
every role, and writes, translates and releases a chapter of one line. The last command prints its
table.

```sh
api() {
  curl -s "127.0.0.1:8080$2" -X "$1" -H "Authorization: Bearer $token" ${3:+--json} ${3:+"$3"}
  echo
}
field() { sed -E "s/.*\"$1\":\"([^\"]*)\".*/\1/"; }

token=$(curl -s 127.0.0.1:8080/login --json '{"name": "admin", "password": "a long password"}' | field token)
game=/games/$(api POST /games '{"title": "Petra"}' | field id)
api PUT $game/team/admin '{"roles": ["writer", "translator", "reviewer"]}'

api PUT $game/cast '{
  "companions": [{"id": "layla", "gender": "feminine"}, {"id": "omar", "gender": "masculine"}],
  "extras": [{"id": "guard", "gender": "masculine"}]}'
api PUT $game/chapters/one '{"openings": [["layla"]], "scenes": [
  {"id": "road", "branches": [{"to": {"scene": "inn"}}, {"to": {"scene": "gate"}}]},
  {"id": "inn", "steps": [{"join": "omar"}], "branches": [{"to": {"scene": "gate"}}]},
  {"id": "gate", "steps": [{"line": {"id": "halt", "speakers": ["guard"], "text": "Halt!"}}]}]}'

report=$(api GET $game/chapters/one/lines/halt)
echo "$report"
revision=$(echo "$report" | field revision)
api PUT $game/chapters/one/lines/halt/variants '{
  "source": "Halt!", "revision": "'$revision'", "variants": [
    {"listeners": ["feminine_singular"], "text": "قفي!"},
    {"listeners": ["masculine_dual"], "text": "قفا!"}]}'

digest=$(api GET $game/chapters/one/draft | field digest)
api POST $game/chapters/one/releases '{"digest": "'$digest'"}'
api GET $game/chapters/one/table
```

The guard meets Layla alone or with Omar, so the line's report lists two combinations as `missing`. The
save sends back that report's `revision`, and is refused if the line has changed since. Always send
it. Without one, a line's first save can cover a listener that nobody saw.

### If the admin's password leaks
No route changes a password, and restarting with a new `ADMIN_PASSWORD` keeps the old one. Replace the
account instead:

1. Restart the server with another `ADMIN_NAME` and another `ADMIN_PASSWORD`, which adds a second admin.
2. Log in as the old admin, and send `DELETE /me`. The old password and all of its tokens stop working.
3. As the new admin, look over each game's team, since any roles that the old account gave still stand.

## Scripts and variants
- **The cast.** `companions` join and leave the party, and the player's character is one of them.
  `extras` are present for any line that names them. A `gender` is `masculine`, `feminine`, or
  `chosen` if the player picks it, and then both need wording. `facts` lists up to 64 ids, for what
  the story remembers.
- **A chapter.** A play may begin at its first scene with any party in `openings`, or arrive there
  from another chapter. A scene's `steps` are `join`, `leave`, `set`, `clear` and `line`. After them,
  the player may take any of its `branches`, to `{"scene": id}` in the same chapter or to
  `{"chapter": id}`.
- **A fact.** Every play begins with all facts clear. Each then stays as it was last `set` or
  `clear`ed, through scenes, loops and chapters.
- **A condition.** A branch or a line may list companions who have to be `present` or `absent`, and
  facts in `if_set` or `if_clear`. `min_party` and `max_party` bound the number of companions in the
  party, counting one who is speaking. All of these have to hold together, at a line's own step or
  after all the steps of a branch's scene.
- **A line.** Any of its `speakers` who is present may say it, and if none is, it's skipped. It's
  heard by the other `listeners` who are present. Leave that out for the whole party, or send `[]`
  for a line that's said to nobody.
- **A combination** has a `speaker`, who is `masculine` or `feminine`, and `listeners`, who are
  `nobody`, or `masculine_` or `feminine_` and then `singular`, `dual` or `plural`. A mixed group
  is masculine. Parties that call for the same grammar share one combination.
- **A variant** may name a `speaker` and a list of `listeners`. What it leaves out, it suits any of.
- **A line's report** lists the reachable combinations that are `missing` a variant, `ambiguous`
  between several, or `flagged` as new. Its `status` is `ready`, `incomplete`, `unreachable`, or
  `stale` if its text has changed since it was translated. Its `revision` changes with the line's
  text, its reachable combinations and its variants.
- **A copy** gives a line all of another's variants, and isn't a link. If they translate some other
  text, the line is `stale`. It keeps its flags, and gets one for each combination that the variants
  weren't saved for. A save settles both, apart from flags that wait for a release. With the
  line's `revision`, a copy overwrites nothing unseen, and may end a flag by putting back the wording
  of the last release.
- **A draft's `dropped`** lists the lines of the chapter's last release, in that release's order, with
  the combinations that they have there and lack in the draft. A line that loses none is left out.
- **A released table** has each reachable line's variants, and the `combinations` that select each.

## A quest and a camp
These go on from the example above. In the quest, Omar is spared and joins, or he isn't. So `thanks`
needs only `masculine_dual`, and `mourn` only `feminine_singular`.

```sh
api PUT $game/cast '{
  "companions": [{"id": "layla", "gender": "feminine"}, {"id": "omar", "gender": "masculine"},
    {"id": "hala", "gender": "feminine"}],
  "extras": [{"id": "guard", "gender": "masculine"}],
  "facts": ["spared"]}'
api PUT $game/chapters/quest '{"openings": [["layla"]], "scenes": [
  {"id": "duel", "branches": [{"to": {"scene": "mercy"}}, {"to": {"scene": "feast"}}]},
  {"id": "mercy", "steps": [{"set": "spared"}, {"join": "omar"}], "branches": [{"to": {"scene": "feast"}}]},
  {"id": "feast", "steps": [
    {"line": {"id": "thanks", "speakers": ["guard"], "if_set": ["spared"], "text": "Thank you."}},
    {"line": {"id": "mourn", "speakers": ["guard"], "if_clear": ["spared"], "text": "Weep."}}]}]}'
api GET $game/chapters/quest/lines
```

The camp has room for two, so a branch to a scene where someone joins is open only to a party of at
most one. Nobody on the road needs a plural.

```sh
api PUT $game/chapters/camp '{"openings": [["layla"]], "scenes": [
  {"id": "camp", "branches": [
    {"to": {"scene": "omar"}, "max_party": 1},
    {"to": {"scene": "hala"}, "max_party": 1},
    {"to": {"scene": "dismiss"}},
    {"to": {"scene": "road"}}]},
  {"id": "omar", "steps": [{"join": "omar"}], "branches": [{"to": {"scene": "camp"}}]},
  {"id": "hala", "steps": [{"join": "hala"}], "branches": [{"to": {"scene": "camp"}}]},
  {"id": "dismiss", "steps": [{"leave": "omar"}, {"leave": "hala"}], "branches": [{"to": {"scene": "camp"}}]},
  {"id": "road", "steps": [{"line": {"id": "go", "speakers": ["guard"], "text": "Go."}}]}]}'
api GET $game/chapters/camp/scenes/road/parties
```

## How much fits
The service follows a game's whole script after each change to it. If that would take over 30 million
steps, the change is refused with `too_many_parties`. That's about 15 million pairs of a line and a
party, or 1.5 million of a scene and a party. So the number of lines that fit depends on the script.
Where any 3 of 12 companions can hear each line, we measured these:

| The script | Lines in a game |
|-|-|
| Long scenes and one speaker, which is the best case | about 49,000 |
| Ten lines and two branches in each scene | about 20,000 |
| Five lines and two branches in each scene | about 12,000 |
| Long scenes, in which any of the 12 may speak | about 7,000 |

With any 3 of 20 companions, the best case is about 10,000 lines.

Facts add to the work. A party counts at a scene once for each way that it can arrive with the facts
that matter there, so each of those may double it. A fact matters only if a condition asks about it
in that scene, or in one that branches lead on to, whether or not they're open. Elsewhere it's
forgotten, so there's no need to clear it. Each of these is also about the most that fits:

- 64 quests in a row, with 12 of their facts asked about again at the very end.
- 14 quests that lead back to one town, and can be taken again. In a loop, all of them matter at once.
- A camp where any 3 of 40 companions make up the party.
- 2,000 lines that any 3 of 12 companions can hear, with 4 facts that matter throughout.

There are fixed limits too:

- A game may have 64 companions, 64 facts, 500 chapters, and 500,000 parts. Its parts are its openings,
  scenes, steps and branches, and the characters and facts that they list.
- A chapter may have 2,000 lines in 8 MiB, and a list may have 100 names. A chapter is read back with
  its defaults written out, so one near 8 MiB may be too large to send again as it came.
- A line's text may take 2,000 bytes, and it may have 14 variants of 4,000 bytes each. A chapter is
  released only if the variants of its reachable lines come to at most 8,000,000 bytes.
- Every write may use 5 s of processor time. A change to a script is never refused for how much it
  writes, which in the largest game is about 100 MB.

## Routes
`POST /join` and `POST /login` take a `name` and a `password`, and return a bearer `token`.
`POST /logout` ends its session, and `DELETE /me` its account, unless that's the last admin's. An
account can do nothing until an admin gives it roles in a game. Below, "drafts" means a writer, a
translator or a reviewer.

| Route | Who | What |
|-|-|-|
| `POST /games` | admin | Adds a game |
| `GET /games` | signed in | Lists the caller's games, or all of them for an admin |
| **Under `/games/:game`** | | |
| `GET /team`, `PUT /team/:name` | admin | `roles`: `writer`, `translator`, `reviewer`, `client`. None removes the member |
| `GET /cast`, `PUT /cast` | drafts, writer | The cast. A write may send its ETag in `If-Match` |
| `GET /chapters` | drafts | How many lines in each chapter are flagged, not ready or unreachable, and the `unwritten` chapters that its branches name |
| `GET /releases` | team | Each chapter's last release |
| **Under `/games/:game/chapters/:chapter`** | | |
| `GET`, `PUT`, `DELETE` | drafts, writer | The chapter's script. A write may send its ETag in `If-Match` |
| `GET /scenes/:scene/parties` | drafts | The parties that can begin the scene, paged by `from` and `limit` |
| `GET /lines` | drafts | Each line's report |
| `GET /lines/:line` | drafts | The same, with its variants, and a party for each combination that it needs |
| `PUT /lines/:line/variants` | translator | Replaces the variants. `source` is the text that they translate, and `revision` the one that was read, which a flagged line needs |
| `POST /lines/:line/copy` | translator | Replaces the variants with those kept for the `chapter` and `line` in the body, in the same game, even if that line is deleted. It gets 409 `nothing_to_copy` if there are none. An optional `revision` is the one that was read of the line in the path |
| `GET /draft` | drafts | The table that would be released, its `digest`, and the `id` and `combinations` of each `flagged` or `dropped` line, or 409 if it isn't ready |
| `POST /releases` | reviewer | Releases the draft that has this `digest` |
| `GET /table`, `GET /releases/:number` | team | The last table, or an earlier one. They honor `If-None-Match` |

A refusal has an `error` code and a `message`, and often the `field` that's wrong. NOTES.md has the
finer rules.

## What's proved, and what's only tested
What's *proved* has been shown by the compiler to hold for every script and request. What's *tested*
has been tried on many examples, and could still be wrong for another.

It's proved that:
- Translators are asked for every combination that a player can meet, and for no other.
- A new release has exactly one variant for each of those, as the script stands then. Each translates
  its line's present text, and the release has the digest that its reviewer approved.
- A release is never changed or removed.
- A combination that's new to a translated or released line is flagged, by the rule in NOTES.md, and a
  draft lists all the wording that it would drop from the last release.
- A save or a copy that names a revision goes through only if the line still has that revision.
- Each role changes only its own work. Reading a game shows the client nothing of its drafts, and
  shows a stranger nothing at all.

The proofs are about the service's decisions, and what surrounds those is only tested. That includes
signing in, reading a request and writing its reply, accepting valid work, the size limits, guarding
a script with `If-Match`, and keeping the data through a crash. Nothing checks that the Arabic is right.

### In detail
The numbers are those of the rules in NOTES.md. What a script means is written out in
src/meaning.stet, and what the stored rows must say in src/integrity.stet.

Proved, for every input:
- **The search (1, 2).** For any script that it accepts, it finds exactly the parties and the
  combinations that some one play, of any length, can bring to each scene and line, and lists each
  party once. That includes looking up names, joining and leaving, setting and clearing, conditions,
  counting listeners and the grammatical forms, for all 64 companions and 64 facts. Each example party
  can really be at its line, and hear it in that combination.
- **Forgetting facts.** At each scene, the search keeps just the facts that a condition asks about
  there, or where branches lead on to. Forgetting the others changes no party or combination.
- **The wording (1, 2, 5).** A chapter's wording is finished if and only if each reachable combination
  has exactly one variant, written for the line's present text. In that wording, each reachable
  combination selects exactly one variant, which was written for it, and any other selects none.
  A variant that nobody can hear is left out.
- **The reports (2, 3).** The missing, ambiguous and flagged combinations are exactly the reachable
  ones that have no variant, that have several, and that NOTES.md calls new. On a translated line,
  one goes unflagged only if the variants were saved for it, or it's in the last release with the
  line worded as it is now, as a translation of the same text. A release from before texts were
  recorded needs only the wording. Variants are "saved for" all that can reach their line at the time.
- **What a draft drops (12).** `dropped` has a line and a combination exactly when the chapter's last
  release has wording for them and the draft doesn't.
- **The approval (5).** The route that releases saves only wording that has the reviewer's digest.
- **Late saves (7, 8).** Variants are saved only if the request has the line's present revision, or
  has none and the line has no flag. A copy is made only if it has the line's present revision, or has
  none and clears no flag.
- **Copies (5, 11).** A copy gives its line just the variants that the same game keeps for the
  other, in order, and changes nothing else that's stored. A reachable line is then ready only if they
  translate its text.
- **A copy's flags (3, 7, 11).** Unless the line is then worded as in the last release, for the same
  text, it keeps its flags, and gets one for each reachable combination that the variants weren't
  saved for. It gets no others. A copy through any other lines gives the same as a straight one. That
  leaves out old copies, which didn't keep all that their variants were saved for.
- **Who sees what (6).** A stored script, variant or release is opened only for a member of its
  game's team, and only a release for someone who is just its client. What a client gets from the
  game's GET routes doesn't depend on any draft, even in a count or a refusal, and what a stranger
  gets doesn't depend on anything in the game.

Proved of every route, including any that's added later:
- **(1, 2, 3)** After a change to a game's script, the stored surveys (the parties and combinations
  that were found) are those of that script.
- **(1, 5)** A new release is the finished wording for its chapter's stored lines, survey and
  variants. So whatever a play of that script can hear has exactly one variant in it. It records
  each line's text, and is numbered after all of the chapter's earlier releases.
- **(3, 5)** Saved variants record their line's text and reachable combinations as they are then.
  A copy may instead keep the text and the combinations that they were saved for, and count as checked
  only for some of those that reach its line. Each new variant has a visible character.
- A new game's title has a visible character.
- **(4)** No release is changed or removed.
- **(6)** Only a game's writers change its script, only its translators its variants, and only its
  reviewers add a release.

The first three of those aren't checked as the server runs, and old rows aren't examined again.
That nothing is copied from another game (11) is proved of today's copy route, but not of later ones.

Checked at every change:
- The rules above on titles, on keeping releases (4), and on each role's work (6).
- Only an admin adds a game or gives a role, and an admin's change leaves the studio an admin (9).
- A copy with no revision clears no flag (7). If it would, by putting back the last release's wording,
  it gets 409 `revision_needed`.

Where the proofs stop. These are only tested:
- That a valid script, variant, copy or approval is accepted, and the limits on size and work.
- That a request is read rightly, and that a save stores the cast, chapter or variants that were sent.
- Which refusal a copy gets, and that its route uses the two lines and the revision that the request
  names.
- A chapter's `unwritten`, and the order of a draft's `dropped`.
- That the text that a release records stays out of its table and its digest.
- That a fact that no condition asks about changes nothing that's found, down to the order of the
  parties and the choice of examples (10).
- That a script with no facts or party sizes keeps its JSON and its ETag.
- Turning a line's report, a scene's parties, a draft or a release into the reply that's
  sent, with its status and its counts.
- That different wording has a different digest, and that a revision differs just when its line's
  text, combinations or variants do (7, 8).
- That a cast or a chapter isn't saved if its `If-Match` doesn't match (8).
- Which characters count as visible.
- Signing in, and that each handler passes on its real caller.
- That each GET handler sends only what its function in src/privacy.stet's list returns. The list
  is proved to have every route that only reads, but for `GET /games`, `/healthz` and the admin's.
- That the routes left off that list, and refused writes, tell an outsider nothing. Nothing checks
  whether the time that a reply takes gives anything away.

The proofs take the library's word for how the store keeps and walks its rows.

In the tests, a separate, plain model plays made-up games with up to 64 companions and 64 facts, in
every way, and forgets nothing. The search, its lists of parties and its examples have to agree with
it, as do the server's reports and tables through long series of edits, with general variants, gaps,
overlaps, stale lines, flags, late saves, copies, dropped wording and old digests. Other tests cover
each route as each role, races, crashes and a failing disk.

Three scripts run the built server. test/size_limits.py takes it to its size limits, and tries the
games that are said above to fit. test/largest_changes.py makes small changes that affect every line
of the largest games. test/readme_examples.py runs the examples on this page.
