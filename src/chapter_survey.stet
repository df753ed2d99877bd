// Surveys a whole script, and divides the result among its chapters. A survey is what's found by
// following the script: the parties at each scene, and the combinations that each line needs.
import ./meaning { first_scene, is_story_of }
import ./resolve
import ./script { Cast, Chapters }
import ./story { Story }
import ./survey { is_survey_of, SceneSurvey }

// A survey for each of a chapter's scenes, in order.
pub type ChapterSurvey = Frozen<List<SceneSurvey>>

// Whether this is the survey of the chapter at this position among the story's chapters.
pub spec fn belongs_to(found: ChapterSurvey, story: Story, chapters: Chapters, at: Int) -> Bool {
  chapters.entry_list().get(at) is some(entry)
    and found.size == entry.value.scenes.size
    and every scene, each in found.value {
      is_survey_of(each, story, first_scene(chapters, at) + scene)
    }
}

pub spec fn are_surveys_of(
  surveys: [ChapterSurvey],
  story: Story,
  cast: Cast,
  chapters: Chapters,
) -> Bool {
  is_story_of(story, cast, chapters)
    and surveys.size == chapters.size
    and every at, found in surveys { belongs_to(found, story, chapters, at) }
}

// Returns the survey of each chapter, in order. It fails as `resolve` and `survey` do.
pub fn follow(cast: Cast, chapters: Chapters, max_work: Size) -> List<ChapterSurvey> {
  claim if succeeds {
    any story: Story { are_surveys_of(result, story, cast, chapters) }
  }

  story = resolve.resolve(cast, chapters)
  by_scene = survey.survey(story, max_work)
  var surveys = List<ChapterSurvey>(), first = 0
  for at, entry in chapters.entry_list() {
    invariant first == first_scene(chapters, at) and surveys.size == at
    invariant every done, found in surveys { belongs_to(found, story, chapters, done) }

    surveys.push(Frozen.of(copy by_scene[first..first + entry.value.scenes.size]))
    first += entry.value.scenes.size
  }

  surveys
}
