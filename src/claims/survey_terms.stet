// The terms that the survey's claims are written in, and the lemmas that its functions' proofs use.
part of survey

spec fn are_formats_of(files: [File], formats: [Format]) -> Bool {
  (every file in files {
    any format in formats { format.extension == file.extension }
  }) and every format in formats { format.now == issues.holding_in(format.extension, files) }
}

spec fn Entry.is_partner_here(self) -> Bool { @partner is some(partner) and partner.is_here }

spec fn Entry.is_drawn_from(self, evidence: [Issue], uncounted: [Issue], coming: Issue) -> Bool {
  is_history_of(@piece, @past, evidence)
    and is_history_of(@piece, @uncounted, uncounted)
    and @files == coming.files_of(@piece)
    and are_formats_of(@files, @formats)
    and every format in @formats {
      is_history_in(format.extension, @piece, format.past, evidence)
        and is_history_in(format.extension, @piece, format.uncounted, uncounted)
    }
}

spec fn Entry.is_judged_on(self, date: Date) -> Bool {
  whole = lacks.judge(@past, issues.holding(@files), date, @is_partner_here(), @uncounted)
  @lack
    == (whole
      else lacks.judge_formats(@past, @formats)
      else translations.judge(@past, @files, @english))
}

spec fn Survey.covers(self, issue: Issue) -> Bool {
  every file in issue.files {
    any entry in @entries { entry.piece == file.piece() }
  }
}

spec fn Entry.calls_for(self, half: Entry, catalog: Catalog) -> Bool {
  catalog.possible_partners(half.piece).has(@piece)
    and rules.come_together(half.past, @past)
    and rules.is_there(issues.holding(@files))
}

spec fn Survey.has_right_partners(self, catalog: Catalog) -> Bool {
  every half in @entries {
    half.is_partner_here() == any other in @entries { other.calls_for(half, catalog) }
  }
}

spec fn Entry.is_copy_of(self, english: Entry, catalog: Catalog) -> Bool {
  catalog.possible_partners(@piece).has(english.piece)
    and @piece.is_samoan_beside(english.piece)
    and rules.come_together(@past, english.past)
    and translations.is_all_from(@files, english.files)
}

spec fn Entry.is_still_english(self) -> Bool {
  any half in @english { translations.is_all_from(@files, half) }
}

spec fn Survey.has_right_english(self, catalog: Catalog) -> Bool {
  every half in @entries {
    half.is_still_english() == any other in @entries { half.is_copy_of(other, catalog) }
  }
}

spec fn is_called_for(
  piece: Piece,
  past: [SortedIssue],
  coming: SortedIssue,
  catalog: Catalog,
) -> Bool {
  any other in catalog.possible_partners(piece) {
    rules.come_together(history_of(piece, past), history_of(other, past))
      and rules.is_there(coming.holding(other))
  }
}

spec fn is_copied(
  piece: Piece,
  past: [SortedIssue],
  coming: SortedIssue,
  catalog: Catalog,
) -> Bool {
  any other in catalog.possible_partners(piece) {
    translations.is_pair(piece, other, past, catalog)
      and translations.is_all_from(coming.files_of(piece), coming.files_of(other))
  }
}

// A half that's here has an entry, so what's known of the pieces' pairs holds among the entries.
proof fn halves_are_among(
  entries: [Entry],
  past: [SortedIssue],
  now: SortedIssue,
  catalog: Catalog,
) {
  require every piece: Piece {
    if now.files.has(piece) {
      any entry in entries { entry.piece == piece }
    }
  }

  require every entry in entries {
    entry.past == history_of(entry.piece, past)
      and entry.files == now.files_of(entry.piece)
      and entry.is_partner_here() == is_called_for(entry.piece, past, now, catalog)
      and entry.is_still_english() == is_copied(entry.piece, past, now, catalog)
  }

  claim every half in entries {
    half.is_partner_here() == any other in entries { other.calls_for(half, catalog) }
  }

  claim every half in entries {
    half.is_still_english() == any other in entries { half.is_copy_of(other, catalog) }
  }
}

proof fn series_leave_other_pieces_alone(
  entry: Entry,
  evidence: [Issue],
  uncounted: [Issue],
  coming: Issue,
  catalog: Catalog,
) {
  spec (past, others) = (catalog.add_series_to_all(evidence), catalog.add_series_to_all(uncounted))
  claim if not entry.piece.is_series
      and entry.is_drawn_from(past, others, catalog.add_series(coming)) {
    entry.is_drawn_from(evidence, uncounted, coming)
  }
}
