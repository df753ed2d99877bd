// What has to be true between a game's stored rows. Nothing here runs: `State.rules` has it proved
// of every change, so a route that forgets one of these can't be released.
import server/private_rows { Private }
import ./findings { belongs_to }
import ./meaning { is_story_of }
import ./script { Cast, Chapters }
import ./state { State }
import ./story { Story }

// Any text that code can hold. A proof's own texts have no limit, and a table can't look those up.
type Key = Text where it.size <= Size.max_items()

// What's inside a row, if there is one.
pub spec fn inside<T: Copy>(row: Private<T>?) -> T? {
  stored = try row
  stored.read(private_rows.read_as(stored.owner))
}

pub spec fn stored_cast(state: State, game: Key) -> Cast {
  inside(state.casts.row(game)) else Cast {}
}

pub spec fn are_stored_chapters(chapters: Chapters, state: State, game: Key) -> Bool {
  every id: Text { chapters.get(id) == inside(state.chapters.row((game, id))) }
}

// Whether the game's stored findings are those of the story that its stored script tells.
pub spec fn is_surveyed_as(state: State, game: Key, chapters: Chapters, story: Story) -> Bool {
  are_stored_chapters(chapters, state, game)
    and is_story_of(story, stored_cast(state, game), chapters)
    and every at, entry in chapters.entry_list() {
      inside(state.surveys.row((game, entry.key))) is some(found)
        and belongs_to(found, story, chapters, at)
    }
}

pub spec fn is_surveyed(state: State, game: Key) -> Bool {
  any chapters: Chapters {
    any story: Story { is_surveyed_as(state, game, chapters, story) }
  }
}

// A change that touches a game's cast, chapters or findings leaves them in agreement.
pub spec fn findings_follow_scripts(before: State, after: State) -> Bool {
  every game: Text {
    is_surveyed(after, game)
      or (after.casts.row(game) == before.casts.row(game) and every id: Text {
        after.chapters.row((game, id)) == before.chapters.row((game, id))
          and after.surveys.row((game, id)) == before.surveys.row((game, id))
      })
  }
}
