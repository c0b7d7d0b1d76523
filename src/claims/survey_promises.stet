// What the editor can rely on in any survey.
part of survey

pub proof fn a_standing_notice_is_never_carried_over(entry: Entry, date: Date) {
  require entry.is_judged_on(date) and rules.is_standing(entry.past)

  claim entry.lack is none | some(:absent | :empty | :untranslated(_) | :unreadable)
}

pub proof fn an_unchanged_notice_is_never_untranslated(entry: Entry, date: Date) {
  require entry.is_judged_on(date)
  require rules.is_unchanged_notice(entry.past, issues.holding(entry.files))

  claim entry.lack is not some(:untranslated(_))
}

pub proof fn untranslated_hides_nothing(entry: Entry, date: Date) {
  require entry.is_judged_on(date)

  spec whole = lacks.judge(
    entry.past,
    issues.holding(entry.files),
    date,
    entry.is_partner_here(),
    entry.uncounted,
  )
  spec otherwise = whole else lacks.judge_formats(entry.past, entry.formats)
  spec is_excused = rules.is_unchanged_notice(entry.past, issues.holding(entry.files))

  // Whatever else a piece is flagged for, it keeps that verdict. So does one that isn't a copy.
  claim if otherwise is not none or not entry.is_still_english() { entry.lack == otherwise }
  claim if translations.judge(entry.past, entry.files, entry.english) returns _ {
    (entry.lack is some(:untranslated(_)))
      == (otherwise is none and entry.is_still_english() and not is_excused)
  }
}

// A series that has come in every issue that counts is missed, unless one of its files is here.
pub proof fn a_weekly_series_is_missed(past: [Past], coming: Issue, piece: Piece) {
  spec catalog = series.find(past)
  spec evidence = past.filter_map(each => each.evidence())

  require evidence.size >= 3
  require every issue in evidence {
    any file in issue.files {
      catalog.series_of(file)?.piece == piece and file.contents is not :blank
    }
  }

  require every file in coming.files {
    file.piece() != piece and catalog.series_of(file)?.piece != piece
  }

  claim any entry in run(past, coming).entries { entry.piece == piece and entry.lack == :absent }

  spec joined = catalog.add_series_to_all(evidence)
  prove every issue in joined {
    any file in issue.files { file.piece() == piece and file.contents is not :blank }
  }

  prove every issue in joined { rules.is_there(issues.holding(issue.files_of(piece))) }
  prove catalog.add_series(coming).files_of(piece).is_empty()
  prove run(past, coming).covers(joined[0])
  prove every entry in run(past, coming).entries { is_history_of(entry.piece, entry.past, joined) }
  prove every entry in run(past, coming).entries {
    if entry.piece == piece {
      entry.past.size >= 3
        and entry.past.all(then => rules.is_there(then.holding))
        and entry.files.is_empty()
    }
  }

  prove every entry in run(past, coming).entries {
    if entry.piece == piece {
      history.rhythm(entry.past) is :weekly(_) and entry.lack == :absent
    }
  }
}

// A past issue that can't be listed, has no files or has none that can be read changes nothing in
// the survey, wherever it comes.
pub proof fn gap_counts_neither_way(before: [Past], gap: Past, after: [Past], coming: Issue) {
  require not gap.is_readable() and gap is not :uncounted(_, _)
  require before.size + 1 + after.size <= Size.max_items()

  claim run(before + [gap] + after, coming) == run(before + after, coming)

  spec (all, rest) = (before + [gap] + after, before + after)
  series.only_evidence_makes_series(before, gap, after)
  prove all.filter_map(each => each.evidence()) == rest.filter_map(each => each.evidence())
  prove all.filter_map(each => each.uncounted_issue())
    == rest.filter_map(each => each.uncounted_issue())
}

spec fn Entry.expects_as(self, other: Entry) -> Bool {
  @piece == other.piece
    and @past == other.past
    and @partner == other.partner
    and @last_seen_as == other.last_seen_as
    and (@lack == :absent) == (other.lack == :absent)
    and (@lack == :empty) == (other.lack == :empty)
}

proof fn uncounted_sets_no_expectation(
  evidence: [Issue],
  one: [Issue],
  other: [Issue],
  coming: Issue,
  catalog: Catalog,
) {
  spec found = compare(evidence, one, coming, catalog)
  spec again = compare(evidence, other, coming, catalog)
  claim found.entries.size == again.entries.size
  claim every at, entry in found.entries { entry.expects_as(again.entries[at]) }
}

// Whatever is in an issue that doesn't count, it never changes which pieces are expected, or why.
pub proof fn only_evidence_is_learned(before: [Past], gap: Past, after: [Past], coming: Issue) {
  require not gap.is_readable()
  require before.size + 1 + after.size <= Size.max_items()

  spec (found, without) = (run(before + [gap] + after, coming), run(before + after, coming))
  claim found.learned_from == without.learned_from and found.entries.size == without.entries.size
  claim every at, entry in found.entries { entry.expects_as(without.entries[at]) }

  spec (all, rest) = (before + [gap] + after, before + after)
  spec catalog = series.find(rest)
  prove all.filter_map(each => each.evidence()) == rest.filter_map(each => each.evidence())
  uncounted_sets_no_expectation(
    catalog.add_series_to_all(rest.filter_map(each => each.evidence())),
    catalog.add_series_to_all(all.filter_map(each => each.uncounted_issue())),
    catalog.add_series_to_all(rest.filter_map(each => each.uncounted_issue())),
    catalog.add_series(coming),
    catalog,
  )
}
