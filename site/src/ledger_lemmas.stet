// The steps by which ledger.stet's claims are proved. None of this runs.
part of ledger

proof fn a_clear_group_is_sound(survey: Survey, thresholds: Thresholds, entry: Entry) {
  require entry.group < survey.groups.size and survey.groups[entry.group] == entry.members
  require is_a_clear_group(survey, thresholds, entry.members)
  require is_labeled_rightly(survey, thresholds.needed, entry)
  claim is_new_only_if_alone(survey, entry)
  claim is_known_only_if_close(survey, thresholds.sure_sigmas, entry)
  claim is_unmarked_only_if_alone(survey, entry)

  members = entry.members
  prove stand_alone(survey, members)
  (marks, references) = (counting.marks(survey, members), survey.references_in(members))

  // A repeat's earlier mark is in its group, so a group with any mark has one that counts.
  prove every id in members {
    if survey.repeats.get(id) is some(earlier) {
      leads_to(survey, id, earlier)
        and members.has(earlier)
        and counting.members(survey, members).has(earlier)
        and marks.has(earlier)
    }
  }

  prove every id in members {
    if survey.sources[id].is_mark() and not survey.repeats.has(id) {
      counting.members(survey, members).has(id) and marks.has(id)
    }
  }

  if entry.outcome is :new | :unconfirmed {
    prove every id in members { survey.sources[id].is_mark() }
    prove marks == counting.members(survey, members)
      and not marks.is_empty()
      and references.is_empty()

    // A mark's partner would be in its group.
    prove every id in members {
      every other in 0..survey.sources.size {
        if (survey.keeps_old_groups or not survey.repeats.has(id))
            and is_partner(survey.sources, survey.aligned, id, other) {
          leads_to(survey, id, other) and members.has(other)
        }
      }
    }

    // So would a repeat's, since its earlier mark has none.
    prove every id in members {
      if not survey.partners[id].is_empty() {
        is_partner(survey.sources, survey.aligned, id, survey.partners[id][0])
          and leads_to(survey, id, survey.partners[id][0])
      }
    }

    prove every id in members { survey.partners[id].is_empty() }
  }

  prove if entry.outcome == :known { not marks.is_empty() and not references.is_empty() }
  prove if entry.outcome == :unmarked { marks.is_empty() and references == members }
}

proof fn a_group_has_what_it_repeats(survey: Survey, group: Size) {
  require group < survey.groups.size
  claim every id in survey.groups[group] {
    if survey.repeats.get(id) is some(earlier) { survey.groups[group].has(earlier) }
  }
}

proof fn repeats_stay_put(survey: Survey, group: Size, labels: Reading, parts: [Part]) {
  require group < survey.groups.size
  require reading.parts_no_repeat(survey, survey.groups[group], labels)
  require every part in parts {
    follows_labels(part, survey.groups[group], labels)
      and every id in part { survey.groups[group].has(id) }
  }

  claim every part in parts {
    every id in part {
      if survey.repeats.get(id) is some(earlier) { part.has(earlier) }
    }
  }

  members = survey.groups[group]
  a_group_has_what_it_repeats(survey, group)
  prove every part in parts {
    every a, id in members {
      every b, earlier in members {
        if survey.repeats.get(id) == earlier and part.has(id) {
          labels[a] == labels[b] and part.has(earlier)
        }
      }
    }
  }
}
