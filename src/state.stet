// The stored data, and the rules that it follows. Rows are kept in memory, and each change is
// synced to a log on disk before its response is sent.
part privacy, retries, validity

import bytes
import error
import sha256
import server/saved_state { Tx }
import server/store
import ./access { Analyzing, Owning }
import ./breakdown { Breakdown, Counting, Wanted }
import ./catalog { Catalog }
import ./editions { Edition, Layout }
import ./figures { Figure, share }
import ./filters { Filter }
import ./groups
import ./meaning { obey_edition }
import ./results { Results }
import ./submissions { Accepted, Answers }
import ./tallies { Tally }

const max_editions = 250
const max_analysts = 1_000
const member_quota = 256 << 20  // bytes of memory
const row_overhead = 1_024      // What an edition or a submission costs, beyond its own size.

pub data Form {
  owner: Text,
  latest: Int,                        // The number of its newest edition. They count from 1.
  analysts: Map<Text, Text> = Map(),  // Their names, by their ids.
}

pub data FormIndexes { member: store.Index<Text> }

pub FormIndexes is store.Indexes<Text, Form> {
  fn add_keys(edit self, _id: Text, form: Form) {
    @member.add(form.owner)
    for analyst, _ in form.analysts { @member.add(analyst) }
  }
}

// It doesn't say who sent it.
pub data Submission { form: Text, edition: Int, at: Moment, answers: Answers }
pub data SubmissionIndexes { form: store.Index<Text> }

pub SubmissionIndexes is store.Indexes<Text, Submission> {
  fn add_keys(edit self, _id: Text, submission: Submission) { @form.add(submission.form) }
}

// The private tables are read through methods that ask for a permission.
pub type State {
  pub readonly forms: store.Table<Text, Form, store.InMemory, FormIndexes> = store.Table(),
  pub readonly editions: store.Table<(Text, Int), Edition> = store.Table(),  // by form and number
  submissions: store.Table<Text, Submission, store.InMemory, SubmissionIndexes> = store.Table(),
  tallies: store.Table<(Text, Int), Tally> = store.Table(),  // by form and edition
  bytes_used: store.Table<Text, Int> = store.Table(),        // by member
  key_uses: store.Table<RetryKey, KeyUse, store.InMemory, KeyUseIndexes> = store.Table(),
}

pub State is store.Tables

pub const database = saved_state.Database<State>.new()

fn State.charge(edit self, member: Str, size: Int) {
  used = (@bytes_used.get(member) else 0) + size + row_overhead
  if used > member_quota {
    fail error.conflict("you've used all of your storage", code: "over_quota")
  }

  @bytes_used.put(member, used)
}

// Rows are kept in memory, where short answers take many times the size of their JSON. The estimate
// may change with the toolchain, which is harmless, since a row is never measured again.
fn memory_of<T: Owned>(value: T) -> Int {
  bytes.memory_size(value) else panic("a row is plain data")
}

// A tally grows when an option is first chosen. The owner pays for that, even past their quota,
// since refusing a respondent would tell them something about the totals.
fn State.charge_for_growth(edit self, form: Str, growth: Int) {
  if growth == 0 { return }
  owner = @forms.read(form, row => Text(row.owner)) else panic("a form is never removed")
  @bytes_used.put(owner, (@bytes_used.get(owner) else 0) + growth)
}

fn State.memory_of_tally(self, form: Str, number: Int) -> Int {
  @tallies.read((form, number), tally => memory_of(tally)) else panic("every edition has a tally")
}

fn cost_of(edition: Edition) -> Int { memory_of(edition) + memory_of(Tally(edition)) }

fn State.insert_edition(edit self, form: Text, number: Int, take edition: Edition) {
  claim if (old self).has_true_rows() { @has_true_rows() }
  claim @editions.differs_only_at(old @editions, (form, number))
    and @editions.row((form, number)) is not none

  @tallies.insert((form, number), Tally(edition))
  @editions.insert((form, number), edition)

  // No submission can be for it yet.
  prove if (old self).has_true_rows() {
    every entry in @submissions.contents().entry_list() {
      entry.value.form != form or entry.value.edition != number
    }
  }

  prove if (old self).has_true_rows() {
    every figure: Figure { @recount((form, number), figure) == 0 }
  }
}

// Returns the id of the new form, which belongs to whoever the change is for.
pub fn State.add_form(edit self, edit tx: Tx, take first: Edition) -> Text {
  @charge(tx.user_id, cost_of(first))
  id = tx.new_id()
  @forms.insert(id, Form { owner: tx.user_id, latest: 1 })
  @insert_edition(id, 1, first)
  id
}

pub fn State.form(self, owning: Owning) -> Form {
  @forms.get(owning.form) else panic("a form is never removed")
}

pub fn State.add_analyst(edit self, owning: Owning, member: Str, name: Str) {
  var form = @form(owning)
  form.analysts[member] = name
  if form.analysts.size > max_analysts {
    fail error.conflict("a form has at most {max_analysts} analysts", code: "too_many_analysts")
  }

  @forms.put(owning.form, form)
}

pub fn State.remove_analyst(edit self, owning: Owning, member: Str) {
  var form = @form(owning)
  form.analysts.retain((id, _) => id != member)
  @forms.put(owning.form, form)
}

// Returns the new edition's number.
pub fn State.add_edition(edit self, owning: Owning, take edition: Edition) -> Int {
  form = @form(owning)
  if form.latest >= max_editions {
    fail error.conflict("a form has at most {max_editions} editions", code: "too_many_editions")
  }

  @charge(form.owner, cost_of(edition))
  latest = form.latest + 1
  @forms.put(owning.form, Form { ..form, latest })
  @insert_edition(owning.form, latest, edition)
  latest
}

// This isn't stored, since every new edition would then write all of it again.
pub fn State.catalog(self, form: Str) -> Catalog {
  var catalog = Catalog {}
  for row in @editions.all().under(form).reversed() { catalog.add(row.value().items) }
  catalog
}

// Adds the editions after `seen` to a catalog of those up to it. The result is for finding
// conflicts, since it doesn't have the newest words and order.
pub fn State.caught_up(self, form: Str, seen: Int, take catalog: Catalog) -> Catalog {
  for row in @editions.all().under(form).after((form, seen)) { catalog.add(row.value().items) }
  catalog
}

// Fails unless this is the edition that respondents are now given.
pub fn State.check_is_latest(self, form: Str, edition: Int) {
  if error.found(@forms.get(form)).latest != edition {
    fail error.conflict("the form has a newer edition", code: "old_edition")
  }
}

// Returns the new submission's id.
pub fn State.add_submission(
  edit self,
  edit tx: Tx,
  form: Str,
  edition: Int,
  accepted: Accepted,
) -> Text {
  // The new row has the accepted answers and nothing more, and no other row changes.
  claim if succeeds {
    @submissions.differs_only_at(old @submissions, result)
      and @submissions.row(result) is some(row)
      and row.form == form
      and row.edition == edition
      and identical(row.answers, accepted.answers)
  }

  claim if succeeds and (old self).is_valid() { @is_valid() }

  @check_is_latest(form, edition)

  // The review came before this write, so only a test here can tie it to the stored edition.
  if @editions.read((form, edition), stored => stored == accepted.edition) != true {
    panic("a submission is stored under the edition that it was reviewed against")
  }

  answers = accepted.answers
  @charge(tx.user_id, memory_of(answers))
  id = tx.new_id()
  @submissions.insert(id, Submission { form, edition, at: tx.now, answers })
  size_before = @memory_of_tally(form, edition)
  if not @tallies.update((form, edition), tally => tally.add_from_review(accepted)) {
    panic("every edition has a tally")
  }

  @charge_for_growth(form, @memory_of_tally(form, edition) - size_before)
  id
}

// Returns a form's submissions, oldest first.
pub fn State.submissions_of(
  self,
  owning: Owning,
) -> store.Iter<Text, Submission, store.InMemory, store.ByIndex<Text>> {
  @submissions.all_with_key(it => it.form, owning.form)
}

// Returns the totals across all of a form's editions.
pub fn State.results(self, analyzing: Analyzing) -> Results {
  spec count = @forms.row(analyzing.form)?.latest else 0
  claim if @is_valid() {
    result.report(
      figure => range_list(0, count).sum(at => @recount((analyzing.form, at + 1), figure))
    )
  }

  form = @forms.get(analyzing.form) else panic("a form is never removed")

  // A request hasn't the memory for a copy of every edition's tally at once.
  var total = Tally.empty()
  for at in 0..form.latest {
    invariant if @is_valid() {
      every figure: Figure {
        total.figure(figure)
          == range_list(0, at).sum(done => @recount((analyzing.form, done + 1), figure))
      }
    }

    total.merge(@tally(analyzing.form, at + 1))
  }

  Results.of(@catalog(analyzing.form), total)
}

pub fn State.edition_results(self, analyzing: Analyzing, number: Int) -> Results {
  claim if succeeds and @is_valid() {
    result.report(figure => @recount((analyzing.form, number), figure))
  }

  edition = error.found(@editions.get((analyzing.form, number)))
  Results.of(Catalog.of(edition.items), @tally(analyzing.form, number))
}

// `number` is none for all editions.
pub fn State.results_of(self, analyzing: Analyzing, number: Int?) -> Results {
  if number is some(one) { @edition_results(analyzing, one) } else { @results(analyzing) }
}

// Returns the same results, filtered or broken down. This reads every one of the form's
// submissions.
pub fn State.breakdown(self, analyzing: Analyzing, number: Int?, wanted: Wanted) -> Breakdown {
  claim if succeeds and analyzing.role is :analyst { result.hides_small_groups() }
  claim if succeeds { result.groups_add_up() and result.whole.value.add_up() }
  claim if succeeds and wanted.filter is some(filter) {
    result.whole.value.report(figure => @recount_only(analyzing.form, number, filter, figure))
  }

  // Whatever an analyst asks for, they get nobody's answers, at least five people's, or
  // everybody's.
  claim if succeeds and analyzing.role is :analyst {
    size = result.whole.value.submissions
    size == 0 or size >= 5 or size == @results_of(analyzing, number).submissions
  }

  // Nor does a filter give them a group that a split would pool, unless it's everybody.
  claim if succeeds and analyzing.role is :analyst and wanted.filter is some(filter) {
    (size, all) = (result.whole.value.submissions, @results_of(analyzing, number))
    size == 0 or size == all.submissions or filter.is_shown_apart(all, size)
  }

  form = analyzing.form
  var whole = @results_of(analyzing, number)
  catalog = if number is some(one) { Catalog.of(@edition(form, one).items) } else { @catalog(form) }

  // Pooling needs its groups' sizes in advance, so a filter's totals are counted before its parts.
  if wanted.filter is some(filter) {
    if wanted.by is some(by) and groups.splitting_question(whole, by) is none {
      fail breakdown.bad_split()
    }

    tally = @filtered_tally(form, number, filter)
    filter.check_may_see(analyzing.role, tally.submissions(), whole)
    whole = Results.of(catalog, tally)
  }

  prove whole.add_up()  // Without this step, the proof needs a long search.
  var counting = Counting(wanted, analyzing.role, whole, catalog)
  if wanted.has_parts() {
    var scope = Scope(self, form, number, wanted.filter)
    for row in @submissions.all_with_key(it => it.form, form) {
      submission = row.value()
      if scope.includes(self, submission) { counting.add(scope.layout, submission.answers) }
    }
  }

  counting.finish()
}

fn State.filtered_tally(self, form: Str, number: Int?, filter: Filter) -> Tally {
  claim every figure: Figure {
    result.figure(figure) == @recount_only(form, number, filter, figure)
  }

  var tally = Tally.empty(), scope = Scope(self, form, number, filter)
  spec var left = @submissions.rows_with(it => it.form, form)
  for row in @submissions.all_with_key(it => it.form, form) {
    invariant scope.is_for(self, form, number, filter)
    invariant every id: Text { identical(left.get(id), _rest.rows_left().get(id)) }
    invariant every figure: Figure {
      tally.figure(figure) + @shares_of(left, number, filter, figure)
        == @recount_only(form, number, filter, figure)
    }

    spec before = tally
    submission = row.value()
    prove submission.form == form
    if scope.includes(self, submission) { tally.add_from_answers(scope.layout, submission.answers) }
    prove every figure: Figure {
      tally.figure(figure) == before.figure(figure) + @share_of(submission, number, filter, figure)
    }

    prove identical(left.get(row.key()), some(submission))
    prove every figure: Figure {
      @shares_of(left.without(row.key()), number, filter, figure)
        == @shares_of(left, number, filter, figure) - @share_of(submission, number, filter, figure)
    }

    spec left = left.without(row.key())
  }

  tally
}

// Which of a form's submissions a reply counts. An edition's submissions are next to each other, so
// it only needs one edition at a time, which is the `current` one.
data Scope { form: Text, number: Int?, filter: Filter?, current: Int, layout: Layout }

spec fn Scope.is_for(self, state: State, form: Str, number: Int?, filter: Filter?) -> Bool {
  @form == form
    and @number == number
    and @filter == filter
    and identical(state.editions.row((@form, @current)), some(@layout.edition))
}

fn Scope.new(state: State, form: Str, number: Int?, filter: Filter?) -> Scope {
  current = number else 1
  Scope { form, number, filter, current, layout: Layout.of(state.edition(form, current)) }
}

// If this returns true, `layout` is that of the submission's edition.
fn Scope.includes(edit self, state: State, submission: Submission) -> Bool {
  claim if (old self).is_for(state, old @form, old @number, old @filter) {
    @is_for(state, old @form, old @number, old @filter)
  }

  claim if (old self).is_for(state, submission.form, @number, @filter) and @filter is some(filter) {
    every figure: Figure {
      state.share_of(submission, @number, filter, figure)
        == if result { share(figure, @layout.edition, submission.answers) } else { 0 }
    }
  }

  if @number is some(one) and submission.edition != one { return false }
  if submission.edition != @current {
    @current = submission.edition
    @layout = Layout.of(state.edition(@form, @current))
  }

  filter = @filter else return true
  filter.matches(@layout, submission.answers)
}

fn State.edition(self, form: Str, number: Int) -> Edition {
  @editions.get((form, number)) else panic("an edition is never removed")
}

fn State.tally(self, form: Str, number: Int) -> Tally {
  @tallies.get((form, number)) else panic("every edition has a tally")
}

pub State is saved_state.Stored {
  keeps_members = true

  // This runs after every change. If a rule is broken, nothing is saved.
  fn rules(before: State, after: State, edit tx: Tx) {
    // A new table won't compile until it's listed here.
    State { forms, editions, submissions, tallies, bytes_used: _, key_uses: _ } = after

    only_own_forms = forms.all_changes(before.forms, (_, old_form, new_form) => {
      new_form?.owner == tx.user_id and (old_form is none or old_form?.owner == tx.user_id)
    })

    kept_only_own_forms =
      tx.keeps_rule("a form is changed only by its owner, and stays theirs", only_own_forms)
    proved require kept_only_own_forms

    owner_publishes = editions.all_changes(
      before.editions,
      ((form, _), _, _) => forms.get(form)?.owner == tx.user_id,
    )

    kept_owner_publishes =
      tx.keeps_rule("only a form's owner publishes its editions", owner_publishes)
    proved require kept_owner_publishes

    editions_are_fixed = editions.all_old_rows(before.editions, _ => false)
    kept_editions_are_fixed =
      tx.keeps_rule("an edition is never changed or removed", editions_are_fixed)
    proved require kept_editions_are_fixed

    submissions_are_fixed = submissions.all_old_rows(before.submissions, _ => false)
    kept_submissions_are_fixed =
      tx.keeps_rule("a submission is never changed or removed", submissions_are_fixed)
    proved require kept_submissions_are_fixed

    counted_once = submissions.totals_match(
      before.submissions,
      key: submission => (submission.form, submission.edition),
      amount: _ => 1,
      totals: tallies,
      totals_before: before.tallies,
      total: tally => tally.submissions(),
    )

    kept_counted_once =
      tx.keeps_rule("each submission is counted once, for its own edition", counted_once)
    proved require kept_counted_once

    // This is only proved, since a recount at every write would be slow. See validity.stet.
    if not tx.skips_proof {
      proved require if before.is_valid() { after.is_valid() }
    }
  }
}
