// Decides which groups can be left to the page, and says what's doubtful about the rest.
import ./finder
import ./sky
import ./survey { Survey }

pub table Doubt | title: Str             | explanation: Str {
  marked_twice  | "Marked twice?"        | "These marks sit together as if they were of one galaxy."
  listed_twice  | "Listed twice?"        | "One mark sits among these catalog entries, which may be parts of one galaxy."
  crowded       | "Crowded"              | "These lie too close together for positions alone to say which is which."
  far           | "A loose fit"          | "This pair is too far apart to accept unseen, and too close to call the mark new."
  unshifted     | "Fits only unshifted"  | "A mark lies on a catalog galaxy until the offset is removed. That may be luck, or the offset may not apply to it."
  turned        | "In a turned field"    | "Nothing is near this mark, but the marks are turned against the catalog, so it may have missed its galaxy."
  stretched     | "In a stretched field" | "Nothing is near this mark, but the marks are stretched or shrunk against the catalog, so it may have missed its galaxy."
  no_offset     | "No offset yet"        | "Nothing is near this mark, but no offset has been measured or entered, so it may only be shifted from its galaxy."
  outside       | "Outside the catalog"  | "Nothing is near this mark, but it's outside the catalog's outline, where even a known galaxy wouldn't be listed."
}

// A group is clear if it's one source with no partner and no reason to wait, or a mark and a
// reference that are within `sure_sigmas` of each other.
pub fn is_clear(survey: Survey, group: [Size], sure_sigmas: F64) -> Bool {
  match group {
    [only] => survey.partners[only].is_empty() and reason_to_wait(survey, only) is none
    [a, b] =>
      survey.sources[a].side != survey.sources[b].side and survey.sigmas(a, b) <= sure_sigmas
    else => false
  }
}

// Why a source that has no neighbor may still be a mark of a cataloged galaxy.
fn reason_to_wait(survey: Survey, id: Size) -> Doubt? {
  if not survey.sources[id].is_mark() { return none }
  match survey.footing {
    :turned => :turned
    :stretched => :stretched
    :no_offset => :no_offset
    :firm if not survey.outline.contains(survey.aligned[id].position) => :outside
    :firm => none
  }
}

// What's doubtful about a group that isn't clear.
pub fn about(survey: Survey, group: [Size], sure_sigmas: F64) -> Doubt {
  if group is [only] and reason_to_wait(survey, only) is some(reason) { return reason }
  (marks, references) = (survey.marks_in(group), survey.references_in(group))
  if marks.any(mark => survey.partners[mark].any(other => not fits(survey, mark, other))) {
    return :unshifted
  }

  match (marks[..], references[..]) {
    ([_], [_]) => :far
    (_, []) if surround(survey, marks[1..], marks[0], sure_sigmas) => :marked_twice
    (_, [only]) if surround(survey, marks, only, sure_sigmas) => :marked_twice
    ([only], _) if surround(survey, references, only, sure_sigmas) => :listed_twice
    else => :crowded
  }
}

// Whether a mark could be of this reference once the offset has been removed.
pub fn fits(survey: Survey, mark: Size, reference: Size) -> Bool {
  moved = survey.aligned[mark]
  finder.could_be_one(moved, moved.position, survey.sources[reference])
}

// Whether several sources look like records of a single one. Either each of them agrees with it,
// or they straddle it, so that their center agrees with it, and better than any of them does.
fn surround(survey: Survey, several: [Size], single: Size, sure_sigmas: F64) -> Bool {
  if several.all(id => survey.sigmas(id, single) <= sure_sigmas) { return true }
  (center, center_sigma) = survey.midpoint(several)
  miss = sky.separation(center, survey.aligned[single].position)
  agrees = F64(miss) <= sure_sigmas * center_sigma.hypot(F64(survey.aligned[single].sigma))
  agrees and several.all(id => miss < survey.distance(id, single))
}
