// Reading a form's totals, either plain or broken down.
part of state

// Returns the plain results, which come from the running totals alone.
pub fn State.results(self, analyzing: Analyzing, span: Span) -> Results {
  claim if span is :all_editions { succeeds }
  claim if succeeds and @is_valid() {
    result.report(figure => @recount_span(analyzing.form, span, figure))
  }

  catalog = @catalog_of(analyzing.form, span)
  Results.of(catalog, @tally_of(analyzing.form, span))
}

// Fails if the form has no such edition.
fn State.catalog_of(self, form: Str, span: Span) -> Catalog {
  match span {
    :all_editions => @catalog(form)
    :edition(number) => Catalog.of(error.found(@editions.get((form, number))).items)
  }
}

fn State.tally_of(self, form: Str, span: Span) -> Tally {
  match span {
    :all_editions => @merged_tally(form)
    :edition(number) => @tally(form, number)
  }
}

fn State.merged_tally(self, form: Str) -> Tally {
  claim if @is_valid() {
    every figure: Figure {
      result.figure(figure) == @recount_span(form, :all_editions, figure)
    }
  }

  latest = @forms.read(form, row => row.latest) else panic("a form is never removed")

  // A request hasn't the memory for a copy of every edition's tally at once.
  var total = Tally.empty()
  for at in 0..latest {
    invariant if @is_valid() {
      every figure: Figure {
        total.figure(figure) == range_list(0, at).sum(done => @recount((form, done + 1), figure))
      }
    }

    total.merge(@tally(form, at + 1))
  }

  total
}

// Returns the same results, filtered or broken down. This reads every one of the form's
// submissions.
pub fn State.breakdown(self, analyzing: Analyzing, span: Span, wanted: Wanted) -> Breakdown {
  claim if succeeds and analyzing.role is :analyst { result.hides_small_groups() }
  claim if succeeds { result.groups_add_up() and result.whole.value.add_up() }
  claim if succeeds and wanted.filter is some(filter) {
    result.whole.value.report(figure => @recount_only(analyzing.form, span, filter, figure))
  }

  // Whatever an analyst asks for, they get nobody's answers, at least five people's, or
  // everybody's.
  claim if succeeds and analyzing.role is :analyst {
    size = result.whole.value.submissions
    size == 0 or size >= 5 or size == @results(analyzing, span).submissions
  }

  // Nor does a filter give them a group that a split would pool, unless it's everybody.
  claim if succeeds and analyzing.role is :analyst and wanted.filter is some(filter) {
    (size, all) = (result.whole.value.submissions, @results(analyzing, span))
    size == 0 or size == all.submissions or filter.is_shown_apart(all, size)
  }

  catalog = @catalog_of(analyzing.form, span)
  whole = @whole_of(analyzing, span, wanted, catalog)
  prove whole.add_up()  // Without this step, the proof needs a long search.
  var counting = Counting(wanted, analyzing.role, whole, catalog)
  if wanted.has_parts() {
    @count_parts(analyzing.form, span, wanted.filter, edit counting)
  }

  counting.finish()
}

// Returns the results that a breakdown takes apart, which are the filter's if there is one. They're
// counted before its parts, since pooling needs its groups' sizes in advance.
fn State.whole_of(
  self,
  analyzing: Analyzing,
  span: Span,
  wanted: Wanted,
  catalog: Catalog,
) -> Results {
  all = Results.of(catalog, @tally_of(analyzing.form, span))

  // This comes first, so that a bad parameter is refused ahead of a small group, and without
  // reading any submission.
  wanted.check_is_listed(all)

  filter = wanted.filter else return all
  tally = @filtered_tally(analyzing.form, span, filter)
  filter.check_may_see(analyzing.role, tally.submissions(), all)
  Results.of(catalog, tally)
}
