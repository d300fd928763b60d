// Works out where a galaxy is from its members, and with what standard error in milliarcseconds.
import ./consensus
import ./plane
import ./sky { Position }
import ./source { Source }
import ./survey { Survey }

// The place that an entry with these members is given in the combined catalog.
pub fn of_galaxy(survey: Survey, members: [Size], is_blend: Bool) -> (Position, F64) {
  locators = locators_of(survey, members)
  if is_blend and locators.size > 1 {
    blend_center(survey, locators)
  } else {
    center(survey, locators)
  }
}

// The members that say where a galaxy is. A mark that's further from every reference than errors
// explain, as one on an arm is, doesn't measure the center, and nor does a mean that's so far. The
// catalog's position then stands.
fn locators_of(survey: Survey, members: [Size]) -> List<Size> {
  (marks, references) = (survey.marks_in(members), survey.references_in(members))
  limit = F64(source.plausible_sigmas)
  joined = Set.of(references)
  all_agree = marks.all(mark => {
    survey.partners[mark].any(other => joined.has(other) and survey.sigmas(mark, other) <= limit)
  })

  is_mean_far = marks.size > 1
    and consensus.are_independent(survey.sources, marks)
    and references.all(other => survey.mean_sigmas(marks, other) > limit)
  if (all_agree and not is_mean_far) or references.is_empty() { members } else { references }
}

// The best position for a galaxy that these sources are all of.
pub fn center(survey: Survey, part: [Size]) -> (Position, F64) {
  weighted = pooled(survey, part).map(it => (it.position, 1.0 / F64(it.sigma).powi(2)))
  (plane.mean(weighted), 1.0 / weighted.sum(each => each.1).sqrt())
}

// A blend's center is known no better than its members agree about it.
fn blend_center(survey: Survey, members: [Size]) -> (Position, F64) {
  (position, sigma) = midpoint(survey, members)
  places = pooled(survey, members)
  squares = places.sum(it => F64(sky.separation(position, it.position)).powi(2))
  (position, max(sigma, (squares / F64(2 * places.size * (places.size - 1))).sqrt()))
}

// The plain middle of these sources. The parts of a blend are different places on a galaxy, so the
// best measured of them is no likelier to be its center. The marks share the offset's error, so
// that doesn't average out.
pub fn midpoint(survey: Survey, part: [Size]) -> (Position, F64) {
  places = pooled(survey, part)
  variance = if places.size < part.size {
    places.sum(it => F64(it.sigma).powi(2))
  } else {
    shared = F64(survey.marks_in(part).size * survey.offset_error)
    part.sum(id => F64(survey.sources[id].sigma).powi(2)) + shared.powi(2)
  }

  (plane.mean(places.map(it => (it.position, 1.0))), variance.sqrt() / F64(places.size))
}

// These sources with the offset removed. If the marks are all by different volunteers, their mean
// takes their place.
fn pooled(survey: Survey, part: [Size]) -> List<Source> {
  marks = survey.marks_in(part)
  if marks.size < 2 or not consensus.are_independent(survey.sources, marks) {
    return part.map(id => survey.aligned[id])
  }

  [survey.mean(marks)] + survey.references_in(part).map(id => survey.aligned[id])
}
