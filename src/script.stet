// A game's script, as writers send it and as it's stored.
import format { Flat }
import json { Json }
import unicode
import ./grammar { Casting }

// The search has a bit for each companion, and one for each fact.
pub const max_companions = 64
const max_facts = 64
const max_lines_per_chapter = 2_000

const name_bytes = ascii_set_where(c => c is 'a'..='z' | 'A'..='Z' | '0'..='9' | '_' | '-')

// The id of a character, a fact, a chapter, a scene or a line.
pub type Name = Text
  where 1 <= it.size <= 64 and it.bytes.all(byte => name_bytes.has(byte)),
    "must be 1 to 64 ASCII letters, digits, hyphens or underscores"

// A line's text in the writers' language.
pub type Source = Text
  where it.size <= 2_000 and has_words(it), "must not be blank, or over 2,000 bytes"

// Right-to-left text often has direction marks, which show nothing on their own.
pub fn has_words(text: Str) -> Bool {
  not unicode.trim_where(text, c => c.is_space() or unicode.is_default_ignorable(c)).is_empty()
}

// Unicode counts these as letters or symbols, but they're drawn as empty space: a braille cell with
// no dots, two blank hieroglyphs and a musical note with no head.
const blank_glyphs = ['\u{2800}', '\u{13441}', '\u{13442}', '\u{1d159}']

// Whether the text has a visible letter, number, punctuation mark or symbol, in any script.
pub fn is_visible(text: Str) -> Bool {
  text.chars.any(c => {
    unicode.category(c).label[0] is 'L' | 'N' | 'P' | 'S'
      and not unicode.is_default_ignorable(c)
      and not blank_glyphs.has(c)
  })
}

pub type Names = List<Name> where it.size <= 100, "may have at most 100 names"

pub data Character { id: Name, gender: Casting }

pub type FactNames = List<Name> where it.size <= max_facts, "may have at most 64 facts"

// The facts that scenes set and clear, and that conditions ask about.
pub data Plot { facts: FactNames = [] }

// A cast with no facts has to keep the JSON, and so the ETag, that it had before them.
pub Plot is Json { omits_defaults = true }

// Companions join and leave the party. An extra is present for any line that names them.
pub data Cast is Json {
  companions: List<Character> = [],
  extras: List<Character> = [],
  plot: Flat<Plot> = Flat(Plot {}),
} where companions.size <= max_companions, "may have at most 64 companions"

pub type PartySize = Int where 0 <= it <= max_companions

// What a line or a branch asks for, beside who is present and absent.
pub data Circumstances {
  if_set: Names = [],
  if_clear: Names = [],
  min_party: PartySize? = none,
  max_party: PartySize? = none,
}

// A script that uses none of these has to keep the JSON, and so the ETag, that it had before them.
pub Circumstances is Json {
  omits_defaults = true
  null_is_none = false
}

// Any of the `speakers` who is present may say the line, to the other `listeners` who are present.
// Those are the whole party unless they're given.
pub data Line {
  id: Name,
  speakers: Names,
  listeners: Names? = none,
  present: Names = [],
  absent: Names = [],
  circumstances: Flat<Circumstances> = Flat(Circumstances {}),
  text: Source,
} where not speakers.is_empty(), "needs a speaker"

pub type Step = join(Name) | leave(Name) | line(Line) | set(Name) | clear(Name)

// A scene of the same chapter, or the first scene of any chapter.
pub type Target = scene(Name) | chapter(Name)

pub data Branch {
  to: Target,
  present: Names = [],
  absent: Names = [],
  circumstances: Flat<Circumstances> = Flat(Circumstances {}),
}

pub data Scene { id: Name, steps: List<Step> = [], branches: List<Branch> = [] }

// `openings` are the parties with which a play may begin at the first scene.
pub data Chapter is Json { openings: List<Names> = [], scenes: List<Scene> }
  where not scenes.is_empty(), "needs a scene",
    line_count(scenes) <= max_lines_per_chapter, "may have at most 2,000 lines"

// A game's chapters, by id.
pub type Chapters = Map<Text, Frozen<Chapter>>

fn line_count(scenes: [Scene]) -> Int {
  scenes.sum(scene => scene.steps.count(step => step is :line(_)))
}

// Returns the chapters that its branches name, each once, in the order in which they first come.
pub fn Chapter.sequels(self) -> List<Name> {
  var named = Set<Name>()
  for scene in @scenes {
    for branch in scene.branches {
      if branch.to is :chapter(id) { named.add(id) }
    }
  }

  named.keys()
}

fn Circumstances.size(self) -> Int { @if_set.size + @if_clear.size }

// Counts the chapter's openings, scenes, steps and branches, and the names that they list.
pub fn Chapter.size(self) -> Int {
  var size = @openings.sum(party => 1 + party.size)
  for scene in @scenes {
    size += 1 + scene.steps.size
    for branch in scene.branches {
      size += 1 + branch.present.size + branch.absent.size + branch.circumstances.value.size()
    }

    for step in scene.steps {
      :line(line) = step else continue
      size += line.speakers.size + (line.listeners?.size else 0)
      size += line.present.size + line.absent.size + line.circumstances.value.size()
    }
  }

  size
}
