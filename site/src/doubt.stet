// Decides which groups can be left to the page, and says what's doubtful about the rest.
import ./consensus { Needed }
import ./counting
import ./finder
import ./placing
import ./sky
import ./survey { Survey }
import ./thresholds { Thresholds }

pub table Doubt | title: Str             | explanation: Str {
  marked_twice  | "Marked twice?"        | "These marks sit together as if they were of one galaxy."
  listed_twice  | "Listed twice?"        | "One mark sits among these catalog entries, which may be parts of one galaxy."
  crowded       | "Crowded"              | "These lie too close together for positions alone to say which is which."
  scattered     | "Volunteers disagree"  | "No volunteer made two of these marks, but they're further apart than their uncertainties explain."
  far           | "A loose fit"          | "This pair is too far apart to accept unseen, and too close to call the mark new."
  unshifted     | "Fits only unshifted"  | "A mark lies on a catalog galaxy until the offset is removed. That may be luck, or the offset may not apply to it."
  turned        | "In a turned field"    | "Nothing is near what was marked, but the marks are turned against the catalog, so it may have missed its galaxy."
  stretched     | "In a stretched field" | "Nothing is near what was marked, but the marks are stretched or shrunk against the catalog, so it may have missed its galaxy."
  no_offset     | "No offset yet"        | "Nothing is near what was marked, but no offset has been measured or entered, so it may only be shifted from its galaxy."
  outside       | "Outside the catalog"  | "Nothing is near what was marked, but it's outside the catalog's outline, where even a known galaxy wouldn't be listed."
}

// What's doubtful about a group, unless it's clear.
pub fn of(survey: Survey, group: [Size], thresholds: Thresholds) -> Doubt? {
  if is_clear(survey, group, thresholds) {
    none
  } else {
    about(survey, group, thresholds.sure_sigmas)
  }
}

// A group is clear if it's a reference that nobody marked, or a consensus, as a lone mark is. That
// has to be within the limit of the group's one reference, or else have no reason to wait.
pub fn is_clear(survey: Survey, group: [Size], thresholds: Thresholds) -> Bool {
  (marks, references) = (counting.marks(survey, group), survey.references_in(group))
  if marks.is_empty() { return references.size == 1 }
  if not survey.is_consensus(marks) { return false }
  match references[..] {
    [] => not counting.are_enough(survey, marks, thresholds.needed)
      or reason_to_wait(survey, marks) is none
    [only] => survey.mean_sigmas(marks, only) <= thresholds.sure_sigmas
    else => false
  }
}

// Why a consensus that has no neighbor may still be of a cataloged galaxy.
fn reason_to_wait(survey: Survey, marks: [Size]) -> Doubt? {
  match survey.footing {
    :turned => :turned
    :stretched => :stretched
    :no_offset => :no_offset
    :firm if not survey.outline.contains(survey.mean(marks).position) => :outside
    :firm => none
  }
}

// The group mustn't be clear.
fn about(survey: Survey, group: [Size], sure_sigmas: F64) -> Doubt {
  (marks, references) = (counting.marks(survey, group), survey.references_in(group))
  is_consensus = survey.is_consensus(marks)
  if is_consensus and references.is_empty() and reason_to_wait(survey, marks) is some(reason) {
    return reason
  }

  if marks.any(mark => survey.partners[mark].any(other => not fits(survey, mark, other))) {
    return :unshifted
  }

  // Marks that only a repeat joins don't look like one galaxy's.
  if counting.pieces(survey, group).count(piece => not survey.marks_in(piece).is_empty()) > 1 {
    return :crowded
  }

  // A reference that's only a repeat's partner has no bearing on what the marks look like.
  partners = survey.partners_of_any(marks).sorted()
  match (is_consensus, partners[..]) {
    (true, [] | [_]) => :far
    (true, [_, _, ..]) if surround(survey, partners, marks, sure_sigmas) => :listed_twice
    (false, [] | [_]) if consensus.are_independent(survey.sources, marks) => :scattered
    (false, []) if surround(survey, marks[1..], marks[..1], sure_sigmas) => :marked_twice
    (false, [_]) if surround(survey, marks, partners, sure_sigmas) => :marked_twice
    else => :crowded
  }
}

// Whether a mark could be of this reference once the offset has been removed.
pub fn fits(survey: Survey, mark: Size, reference: Size) -> Bool {
  moved = survey.aligned[mark]
  finder.could_be_one(moved, moved.position, survey.sources[reference])
}

// Whether several sources look like records of a single one, which may be a consensus. Either each
// of them agrees with it, or they straddle it, so that their center agrees with it, and better than
// any of them does.
fn surround(survey: Survey, several: [Size], single: [Size], sure_sigmas: F64) -> Bool {
  target = survey.mean(single)
  distances = several.map(id => if single is [only] {
    survey.sigmas(id, only)
  } else {
    survey.mean_sigmas(single, id)
  })

  if distances.all(sigmas => sigmas <= sure_sigmas) { return true }
  (center, center_sigma) = placing.midpoint(survey, several)
  miss = sky.separation(center, target.position)
  agrees = F64(miss) <= sure_sigmas * center_sigma.hypot(F64(target.sigma))
  agrees and several.all(id => miss < sky.separation(survey.aligned[id].position, target.position))
}
