// Puts groups and their readings into words.
import ./distortion { Distortion }
import ./partition { Part }
import ./sky
import ./survey { Survey }
import ./wording
import ./work { Work }

const most_named = 6

pub fn names(survey: Survey, ids: [Size], separator: Str) -> Text {
  shortened(ids.map(id => survey.sources[id].name), separator)
}

fn shortened(items: [Text], separator: Str) -> Text {
  if items.size <= most_named { return items.join(separator) }
  "{items[..most_named].join(separator)} and {items.size - most_named} more"
}

pub fn headline(survey: Survey, galaxies: [Part]) -> Text {
  new = galaxies.count(galaxy => survey.references_in(galaxy).is_empty())
  if galaxies.size > 1 {
    return "{galaxies.size} galaxies, {if new == 0 { "none" } else { "{new}" }} new"
  }

  if new == 1 { "One new galaxy" } else { "One known galaxy" }
}

pub fn detail(survey: Survey, galaxies: [Part]) -> Text {
  shortened(galaxies.map(galaxy => sentence(survey, galaxy)), " · ")
}

fn sentence(survey: Survey, galaxy: Part) -> Text {
  (marks, references) = (survey.marks_in(galaxy), survey.references_in(galaxy))
  (marked, listed) = (names(survey, marks, " + "), names(survey, references, " + "))
  match (marks[..], references[..]) {
    ([], _) => "{listed} wasn't marked"
    (_, []) => "{marked} is new"
    ([mark], [reference]) => "{marked} is {listed} ({fit(survey, mark, reference)})"
    else => "{marked} is {listed}"
  }
}

fn fit(survey: Survey, a: Size, b: Size) -> Text {
  distance = wording.arcseconds(sky.in_arcseconds(survey.distance(a, b)), places: 1)
  "{distance}, {survey.sigmas(a, b).to_fixed(1)}σ"
}

pub fn distortion_of(found: Distortion) -> Text {
  var parts = List<Text>()
  if found.turn_degrees is some(degrees) {
    parts.push("turned by about {wording.roughly(degrees.abs())}°")
  }

  if found.stretch_percent is some(percent) {
    verb = if percent < 0.0 { "shrunk" } else { "stretched" }
    parts.push("{verb} by about {wording.roughly(percent.abs())}%")
  }

  parts.join(" and ")
}

expect distortion_of(Distortion { turn_degrees: -0.604, stretch_percent: -1.26 })
  == "turned by about 0.60° and shrunk by about 1.3%"

// The warning to give before a field is left, if there's anything to lose.
pub fn loss_of(done: Work) -> Text? {
  claim (result is none) == (Work { ..done, seen_distortion: none } == Work {})

  untouched = Work {}
  var lost = List<Text>()
  if not done.decisions.is_empty() {
    lost.push(done.decisions.size.with_noun("decision", "decisions"))
  }

  if done.own_offset != untouched.own_offset { lost.push("your offset") }
  if done.sure_sigmas != untouched.sure_sigmas { lost.push("your match limit") }
  if done.volunteers_needed != untouched.volunteers_needed { lost.push("the number of volunteers that you need") }
  if lost.is_empty() { return none }
  "Your work on the open field will be lost: {lost.join(", ")}. Export first to keep the result."
}
