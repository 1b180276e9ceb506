// Going through the stored submissions that a reply counts.
part of state

// Which of a form's submissions a reply counts. An edition's submissions are next to each other, so
// it only needs one edition at a time, which is the `current` one.
data Scope { form: Text, span: Span, filter: Filter?, current: Int, layout: Layout }

spec fn Scope.is_for(self, state: State, form: Str, span: Span, filter: Filter?) -> Bool {
  @form == form
    and @span == span
    and @filter == filter
    and identical(state.editions.row((@form, @current)), some(@layout.edition))
}

fn Scope.new(state: State, form: Str, span: Span, filter: Filter?) -> Scope {
  current = if span is :edition(number) { number } else { 1 }
  Scope { form, span, filter, current, layout: Layout.of(state.edition(form, current)) }
}

// If this returns true, `layout` is that of the submission's edition.
fn Scope.includes(edit self, state: State, submission: Submission) -> Bool {
  claim if (old self).is_for(state, old @form, old @span, old @filter) {
    @is_for(state, old @form, old @span, old @filter)
  }

  claim if (old self).is_for(state, submission.form, @span, @filter) and @filter is some(filter) {
    every figure: Figure {
      state.share_of(submission, @span, filter, figure)
        == if result { share(figure, @layout.edition, submission.answers) } else { 0 }
    }
  }

  if @span is :edition(number) and submission.edition != number { return false }
  if submission.edition != @current {
    @current = submission.edition
    @layout = Layout.of(state.edition(@form, @current))
  }

  filter = @filter else return true
  filter.matches(@layout, submission.answers)
}

fn State.filtered_tally(self, form: Str, span: Span, filter: Filter) -> Tally {
  claim every figure: Figure {
    result.figure(figure) == @recount_only(form, span, filter, figure)
  }

  var tally = Tally.empty(), scope = Scope(self, form, span, filter)
  spec var left = @submissions.rows_with(it => it.form, form)
  for row in @submissions.all_with_key(it => it.form, form) {
    invariant scope.is_for(self, form, span, filter)
    invariant every id: Text { identical(left.get(id), _rest.rows_left().get(id)) }
    invariant every figure: Figure {
      tally.figure(figure) + @shares_of(left, span, filter, figure)
        == @recount_only(form, span, filter, figure)
    }

    spec before = tally
    submission = row.value()
    prove submission.form == form
    if scope.includes(self, submission) { tally.add_from_answers(scope.layout, submission.answers) }
    prove every figure: Figure {
      tally.figure(figure) == before.figure(figure) + @share_of(submission, span, filter, figure)
    }

    prove identical(left.get(row.key()), some(submission))
    prove every figure: Figure {
      @shares_of(left.without(row.key()), span, filter, figure)
        == @shares_of(left, span, filter, figure) - @share_of(submission, span, filter, figure)
    }

    spec left = left.without(row.key())
  }

  tally
}

fn State.count_parts(self, form: Str, span: Span, filter: Filter?, edit counting: Counting) {
  var scope = Scope(self, form, span, filter)
  for row in @submissions.all_with_key(it => it.form, form) {
    submission = row.value()
    if scope.includes(self, submission) { counting.add(scope.layout, submission.answers) }
  }
}
