// Reading a form's totals, either plain or broken down.
part of state

// Returns the totals across all of a form's editions.
pub fn State.results(self, analyzing: Analyzing) -> Results {
  spec count = @forms.row(analyzing.form)?.latest else 0
  claim if @is_valid() {
    result.report(
      figure => range_list(0, count).sum(at => @recount((analyzing.form, at + 1), figure))
    )
  }

  form = @forms.get(analyzing.form) else panic("a form is never removed")

  // A request hasn't the memory for a copy of every edition's tally at once.
  var total = Tally.empty()
  for at in 0..form.latest {
    invariant if @is_valid() {
      every figure: Figure {
        total.figure(figure)
          == range_list(0, at).sum(done => @recount((analyzing.form, done + 1), figure))
      }
    }

    total.merge(@tally(analyzing.form, at + 1))
  }

  Results.of(@catalog(analyzing.form), total)
}

pub fn State.edition_results(self, analyzing: Analyzing, number: Int) -> Results {
  claim if succeeds and @is_valid() {
    result.report(figure => @recount((analyzing.form, number), figure))
  }

  edition = error.found(@editions.get((analyzing.form, number)))
  Results.of(Catalog.of(edition.items), @tally(analyzing.form, number))
}

// `number` is none for all editions.
pub fn State.results_of(self, analyzing: Analyzing, number: Int?) -> Results {
  if number is some(one) { @edition_results(analyzing, one) } else { @results(analyzing) }
}

// Returns the same results, filtered or broken down. This reads every one of the form's
// submissions.
pub fn State.breakdown(self, analyzing: Analyzing, number: Int?, wanted: Wanted) -> Breakdown {
  claim if succeeds and analyzing.role is :analyst { result.hides_small_groups() }
  claim if succeeds { result.groups_add_up() and result.whole.value.add_up() }
  claim if succeeds and wanted.filter is some(filter) {
    result.whole.value.report(figure => @recount_only(analyzing.form, number, filter, figure))
  }

  // Whatever an analyst asks for, they get nobody's answers, at least five people's, or
  // everybody's.
  claim if succeeds and analyzing.role is :analyst {
    size = result.whole.value.submissions
    size == 0 or size >= 5 or size == @results_of(analyzing, number).submissions
  }

  // Nor does a filter give them a group that a split would pool, unless it's everybody.
  claim if succeeds and analyzing.role is :analyst and wanted.filter is some(filter) {
    (size, all) = (result.whole.value.submissions, @results_of(analyzing, number))
    size == 0 or size == all.submissions or filter.is_shown_apart(all, size)
  }

  form = analyzing.form
  var whole = @results_of(analyzing, number)
  catalog = if number is some(one) { Catalog.of(@edition(form, one).items) } else { @catalog(form) }

  // Pooling needs its groups' sizes in advance, so a filter's totals are counted before its parts.
  if wanted.filter is some(filter) {
    if wanted.by is some(by) and groups.splitting_question(whole, by) is none {
      fail breakdown.bad_split()
    }

    tally = @filtered_tally(form, number, filter)
    filter.check_may_see(analyzing.role, tally.submissions(), whole)
    whole = Results.of(catalog, tally)
  }

  prove whole.add_up()  // Without this step, the proof needs a long search.
  var counting = Counting(wanted, analyzing.role, whole, catalog)
  if wanted.has_parts() {
    var scope = Scope(self, form, number, wanted.filter)
    for row in @submissions.all_with_key(it => it.form, form) {
      submission = row.value()
      if scope.includes(self, submission) { counting.add(scope.layout, submission.answers) }
    }
  }

  counting.finish()
}
