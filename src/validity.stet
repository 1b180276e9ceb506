// What's true of the tables as a whole. These are only for proofs.
part of state

// Every stored submission keeps to its own edition, so none has an answer to a hidden question.
spec fn State.has_no_hidden_answers(self) -> Bool {
  every id: Text {
    if @submissions.row(id) is some(row) {
      @editions.row((row.form, row.edition)) is some(edition) and obey_edition(row.answers, edition)
    }
  }
}

// A figure of one edition's results, worked out from the stored submissions.
spec fn State.recount(self, key: (Text, Int), figure: Figure) -> Int {
  // A proof's texts and numbers have no limit, but a table's keys do.
  if key.0.size > Size.max_items() or not (Int.min_value() <= key.1 <= Int.max_value()) { return 0 }
  edition = @editions.row(key) else return 0
  @submissions.sum(row => {
    if (row.form, row.edition) == key { share(figure, edition, row.answers) } else { 0 }
  })
}

// The same figure of the plain results, which may be across all of the form's editions.
spec fn State.recount_span(self, form: Str, span: Span, figure: Figure) -> Int {
  match span {
    :all_editions =>
      range_list(0, @forms.row(form)?.latest else 0).sum(at => @recount((form, at + 1), figure))
    :edition(number) => @recount((form, number), figure)
  }
}

// A figure of a reply with `only`, worked out from the form's stored submissions.
spec fn State.recount_only(self, form: Str, span: Span, filter: Filter, figure: Figure) -> Int {
  @shares_of(@submissions.rows_with(it => it.form, form), span, filter, figure)
}

spec fn State.shares_of(
  self,
  rows: SpecMap<Text, Submission>,
  span: Span,
  filter: Filter,
  figure: Figure,
) -> Int {
  rows.entry_list().sum(entry => @share_of(entry.value, span, filter, figure))
}

spec fn State.share_of(self, row: Submission, span: Span, filter: Filter, figure: Figure) -> Int {
  opaque

  edition = @editions.row((row.form, row.edition)) else return 0
  is_counted = (span is :all_editions or span == :edition(row.edition))
    and filter.was_given(edition, row.answers)
  if is_counted { share(figure, edition, row.answers) } else { 0 }
}

spec fn State.has_true_tallies(self) -> Bool {
  every form: Text {
    every number: Int {
      if @editions.row((form, number)) is some(edition) {
        @tallies.row((form, number)) is some(tally)
          and tally.is_for(edition)
          and every figure: Figure { tally.figure(figure) == @recount((form, number), figure) }
      }
    }
  }
}

// A form has just the editions from 1 to its latest.
spec fn State.has_no_gaps(self) -> Bool {
  every form: Text {
    every number: Int {
      (@editions.row((form, number)) is not none)
        == (1 <= number <= (@forms.row(form)?.latest else 0))
    } and (@forms.row(form)?.latest else 1) >= 1
  }
}

// `rules` proves that every change keeps this true. Nothing checks it as the server runs.
spec fn State.is_valid(self) -> Bool { @has_true_rows() and @has_no_gaps() }

spec fn State.has_true_rows(self) -> Bool { @has_no_hidden_answers() and @has_true_tallies() }

pub proof fn new_state_is_valid() { claim State {}.is_valid() }
