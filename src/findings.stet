// Follows a whole script, and divides what it finds among the chapters.
import ./meaning { first_scene, is_story_of }
import ./resolve
import ./script { Cast, Chapters }
import ./story { Story }
import ./survey { is_survey_of, SceneSurvey }

// A survey for each of a chapter's scenes, in order.
pub type Findings = Frozen<List<SceneSurvey>>

// Whether these are the findings for the chapter at this position among the story's chapters.
pub spec fn belongs_to(found: Findings, story: Story, chapters: Chapters, at: Int) -> Bool {
  chapters.entry_list().get(at) is some(entry)
    and found.size == entry.value.scenes.size
    and every scene, each in found.value {
      is_survey_of(each, story, first_scene(chapters, at) + scene)
    }
}

pub spec fn are_findings_of(
  findings: [Findings],
  story: Story,
  cast: Cast,
  chapters: Chapters,
) -> Bool {
  is_story_of(story, cast, chapters)
    and findings.size == chapters.size
    and every at, found in findings { belongs_to(found, story, chapters, at) }
}

// Returns the findings for each chapter, in order. It fails as `resolve` and `survey` do.
pub fn follow(cast: Cast, chapters: Chapters, max_work: Size) -> List<Findings> {
  claim if succeeds {
    any story: Story { are_findings_of(result, story, cast, chapters) }
  }

  story = resolve.resolve(cast, chapters)
  surveys = survey.survey(story, max_work)
  var findings = List<Findings>(), first = 0
  for at, entry in chapters.entry_list() {
    invariant first == first_scene(chapters, at) and findings.size == at
    invariant every done, found in findings { belongs_to(found, story, chapters, done) }

    findings.push(Frozen.of(copy surveys[first..first + entry.value.scenes.size]))
    first += entry.value.scenes.size
  }

  findings
}
