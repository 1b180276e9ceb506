// Reading a form's totals, either plain or broken down.
part of state

// Returns the plain results, which come from the running totals alone.
pub fn State.results(self, analyzing: Analyzing, span: Span) -> Results {
  claim if span is :all_editions { succeeds }
  claim if succeeds and @is_valid() {
    result.report(figure => @recount_span(analyzing.form, span, figure))
  }

  catalog = @catalog_of(analyzing.form, span)
  Results.of(catalog, @tally_of(analyzing.form, span))
}

// Fails if the form has no such edition.
fn State.catalog_of(self, form: Str, span: Span) -> Catalog {
  match span {
    :all_editions => @catalog(form)
    :edition(number) => Catalog.of(error.found(@editions.get((form, number))).items)
  }
}

fn State.tally_of(self, form: Str, span: Span) -> Tally {
  match span {
    :all_editions => @merged_tally(form)
    :edition(number) => @tally(form, number)
  }
}

fn State.merged_tally(self, form: Str) -> Tally {
  claim if @is_valid() {
    every figure: Figure {
      result.figure(figure) == @recount_span(form, :all_editions, figure)
    }
  }

  latest = @forms.read(form, row => row.latest) else panic("a form is never removed")

  // A request hasn't the memory for a copy of every edition's tally at once.
  var total = Tally.empty()
  for at in 0..latest {
    invariant if @is_valid() {
      every figure: Figure {
        total.figure(figure) == range_list(0, at).sum(done => @recount((form, done + 1), figure))
      }
    }

    total.merge(@tally(form, at + 1))
  }

  total
}

// Returns the same results, filtered or broken down. This reads every one of the form's
// submissions.
pub fn State.breakdown(self, analyzing: Analyzing, span: Span, wanted: Wanted) -> Breakdown {
  claim if succeeds and analyzing.role is :analyst { result.hides_small_groups() }
  claim if succeeds { result.groups_add_up() and result.whole.value.add_up() }
  claim if succeeds and wanted.filter is some(filter) {
    result.whole.value.report(figure => @recount_only(analyzing.form, span, filter, figure))
  }

  // Whatever an analyst asks for, they get nobody's answers, at least five people's, or
  // everybody's.
  claim if succeeds and analyzing.role is :analyst {
    size = result.whole.value.submissions
    size == 0 or size >= 5 or size == @results(analyzing, span).submissions
  }

  // Nor does a filter give them a group that a split would pool, unless it's everybody.
  claim if succeeds and analyzing.role is :analyst and wanted.filter is some(filter) {
    (size, all) = (result.whole.value.submissions, @results(analyzing, span))
    size == 0 or size == all.submissions or filter.is_shown_apart(all, size)
  }

  form = analyzing.form
  var whole = @results(analyzing, span)
  catalog = @catalog_of(form, span)

  // Pooling needs its groups' sizes in advance, so a filter's totals are counted before its parts.
  if wanted.filter is some(filter) {
    if wanted.by is some(by) and groups.splitting_question(whole, by) is none {
      fail breakdown.bad_split()
    }

    tally = @filtered_tally(form, span, filter)
    filter.check_may_see(analyzing.role, tally.submissions(), whole)
    whole = Results.of(catalog, tally)
  }

  prove whole.add_up()  // Without this step, the proof needs a long search.
  var counting = Counting(wanted, analyzing.role, whole, catalog)
  if wanted.has_parts() {
    var scope = Scope(self, form, span, wanted.filter)
    for row in @submissions.all_with_key(it => it.form, form) {
      submission = row.value()
      if scope.includes(self, submission) { counting.add(scope.layout, submission.answers) }
    }
  }

  counting.finish()
}
