// Puts groups and their readings into words.
import ./consensus { Needed }
import ./counting
import ./distortion { Distortion }
import ./ledger
import ./partition { Part }
import ./sky
import ./survey { Survey }
import ./wording
import ./work { Work }

const most_named = 6

pub fn names(survey: Survey, ids: [Size], separator: Str) -> Text {
  shortened(ids.map(id => survey.sources[id].name), separator)
}

fn shortened(items: [Text], separator: Str) -> Text {
  if items.size <= most_named { return items.join(separator) }
  "{items[..most_named].join(separator)} and {items.size - most_named} more"
}

// How many made these marks, if there are several besides repeats and they say.
pub fn makers(survey: Survey, all: [Size]) -> Text? {
  (marks, count) = (counting.members(survey, all), counting.volunteers(survey, all))
  if marks.size < 2 or count == 0 { return none }
  volunteers = count.with_noun("volunteer", "volunteers")
  if count == marks.size { volunteers } else { "{volunteers} ({marks.size.with_commas()} marks)" }
}

pub fn members(survey: Survey, group: [Size]) -> Text {
  volunteers = makers(survey, survey.marks_in(group)) else return names(survey, group, ", ")
  shortened([volunteers] + survey.references_in(group).map(id => survey.sources[id].name), ", ")
}

pub fn headline(survey: Survey, galaxies: [Part], needed: Needed) -> Text {
  outcomes = galaxies.map(galaxy => ledger.outcome_of(survey, galaxy, needed))
  match outcomes[..] {
    [:new] => "One new galaxy"
    [:unconfirmed] => "One unconfirmed galaxy"
    [_] => "One known galaxy"
    else => {
      (new, unconfirmed) =
        (outcomes.count(it => it == :new), outcomes.count(it => it == :unconfirmed))
      rest = if unconfirmed == 0 { "" } else { ", {unconfirmed} unconfirmed" }
      "{galaxies.size} galaxies, {if new == 0 { "none" } else { "{new}" }} new{rest}"
    }
  }
}

pub fn detail(survey: Survey, galaxies: [Part], needed: Needed) -> Text {
  shortened(galaxies.map(galaxy => sentence(survey, galaxy, needed)), " · ")
}

fn sentence(survey: Survey, galaxy: Part, needed: Needed) -> Text {
  (marks, references) = (survey.marks_in(galaxy), survey.references_in(galaxy))
  listed = names(survey, references, " + ")
  outcome = ledger.outcome_of(survey, galaxy, needed)
  if outcome == :unmarked { return "{listed} wasn't marked" }

  match (makers(survey, marks), outcome) {
    (none, :known) => "{names(survey, marks, " + ")} is {listed}{fit(survey, marks, references)}"
    (none, _) => "{names(survey, marks, " + ")} is {outcome.name}"
    (some(volunteers), :known) => "{volunteers} marked {listed}{fit(survey, marks, references)}"
    (some(volunteers), :new) => "{volunteers} marked a new galaxy"
    (some(volunteers), _) => "{volunteers} marked an unconfirmed galaxy"
  }
}

// Only a match has one.
fn fit(survey: Survey, all: [Size], references: [Size]) -> Text {
  [reference] = references else return ""
  marks = counting.members(survey, all)
  if not consensus.are_independent(survey.sources, marks) { return "" }
  distance = sky.in_arcseconds(survey.mean_distance(marks, reference))
  sigmas = survey.mean_sigmas(marks, reference)
  " ({wording.arcseconds(distance, places: 1)}, {sigmas.to_fixed(1)}σ)"
}

pub fn distortion_of(found: Distortion) -> Text {
  var parts = List<Text>()
  if found.turn_degrees is some(degrees) {
    parts.push("turned by about {wording.roughly(degrees.abs())}°")
  }

  if found.stretch_percent is some(percent) {
    verb = if percent < 0.0 { "shrunk" } else { "stretched" }
    parts.push("{verb} by about {wording.roughly(percent.abs())}%")
  }

  parts.join(" and ")
}

expect distortion_of(Distortion { turn_degrees: -0.604, stretch_percent: -1.26 })
  == "turned by about 0.60° and shrunk by about 1.3%"

// The warning to give before a field is left, if there's anything to lose.
pub fn loss_of(done: Work) -> Text? {
  claim (result is none)
    == (Work { ..done, seen_distortion: none, keeps_old_groups: false } == Work {})

  untouched = Work {}
  var lost = List<Text>()
  if not done.decisions.is_empty() {
    lost.push(done.decisions.size.with_noun("decision", "decisions"))
  }

  if done.own_offset != untouched.own_offset { lost.push("your offset") }
  if done.sure_sigmas != untouched.sure_sigmas { lost.push("your match limit") }
  if done.volunteers_needed != untouched.volunteers_needed {
    lost.push("the number of volunteers that you need")
  }

  if lost.is_empty() { return none }
  "Your work on the open field will be lost: {lost.join(", ")}. Export first to keep the result."
}
