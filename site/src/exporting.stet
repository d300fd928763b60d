// Saves the combined catalog as a file.
import browser
import widgets/toasts
import ./combined { Notes }
import ./session
import ./source_file

pub fn download() {
  notes = Notes {
    offset: session.removed_offset,
    offset_origin: session.offset_origin,
    thresholds: session.thresholds,
    chance_matches: session.chance_matches,
    pending_groups: session.pending.size,
    distortion: session.flagged,
  }

  Files.download(
    File([combined.to_csv(session.survey, session.galaxies, notes)], "combined-catalog.csv")
  )

  exported = "Exported {session.galaxies.size.with_noun("entry", "entries")}."
  if session.pending.is_empty() {
    toasts.show(exported, kind: :success)
  } else {
    groups = session.pending.size.with_noun("doubtful group", "doubtful groups")
    toasts.show("{exported} Those in {groups} are marked as undecided.")
  }

  limit = source_file.most_rows(:reference)
  if session.galaxies.size > limit {
    toasts.show(
      "To load it as a catalog, first cut it down to {limit.with_commas()} rows.",
      kind: :warning,
    )
  }
}
