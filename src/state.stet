// The stored data, the changes that are made to it, and the rules that those follow. Rows are kept
// in memory, and each change is synced to a log on disk before its response is sent. Whatever else
// needs the private tables has a part of its own.
part privacy, quotas, retries, scope, totals, validity

import bytes
import error
import sha256
import server/saved_state { Tx }
import server/store
import ./access { Analyzing, Owning }
import ./breakdown { Breakdown, Counting, Wanted }
import ./catalog { Catalog }
import ./editions { Edition, Layout, Span }
import ./figures { Figure, share }
import ./filters { Filter }
import ./meaning { obey_edition }
import ./results { Results }
import ./submissions { Accepted, Answers }
import ./tallies { Tally }

const max_editions = 250
const max_analysts = 1_000

pub data Form {
  owner: Text,
  latest: Int,                        // The number of its newest edition. They count from 1.
  analysts: Map<Text, Text> = Map(),  // Their names, by their ids.
}

pub data FormIndexes { member: store.Index<Text> }

pub FormIndexes is store.Indexes<Text, Form> {
  fn add_keys(edit self, _id: Text, form: Form) {
    @member.add(form.owner)
    for analyst, _ in form.analysts { @member.add(analyst) }
  }
}

// It doesn't say who sent it.
pub data Submission { form: Text, edition: Int, at: Moment, answers: Answers }
pub data SubmissionIndexes { form: store.Index<Text> }

pub SubmissionIndexes is store.Indexes<Text, Submission> {
  fn add_keys(edit self, _id: Text, submission: Submission) { @form.add(submission.form) }
}

// The private tables are read through methods that ask for a permission.
pub type State {
  pub readonly forms: store.Table<Text, Form, store.InMemory, FormIndexes> = store.Table(),
  pub readonly editions: store.Table<(Text, Int), Edition> = store.Table(),  // by form and number
  submissions: store.Table<Text, Submission, store.InMemory, SubmissionIndexes> = store.Table(),
  tallies: store.Table<(Text, Int), Tally> = store.Table(),  // by form and edition
  bytes_used: store.Table<Text, Int> = store.Table(),        // by member
  key_uses: store.Table<RetryKey, KeyUse, store.InMemory, KeyUseIndexes> = store.Table(),
}

pub State is store.Tables

pub const database = saved_state.Database<State>.new()

fn State.insert_edition(edit self, form: Text, number: Int, take edition: Edition) {
  claim if (old self).has_true_rows() { @has_true_rows() }
  claim @editions.differs_only_at(old @editions, (form, number))
    and @editions.row((form, number)) is not none

  @tallies.insert((form, number), Tally(edition))
  @editions.insert((form, number), edition)

  // No submission can be for it yet.
  prove if (old self).has_true_rows() {
    every entry in @submissions.contents().entry_list() {
      entry.value.form != form or entry.value.edition != number
    }
  }

  prove if (old self).has_true_rows() {
    every figure: Figure { @recount((form, number), figure) == 0 }
  }
}

// Returns the id of the new form, which belongs to whoever the change is for.
pub fn State.add_form(edit self, edit tx: Tx, take first: Edition) -> Text {
  @charge(tx.user_id, cost_of(first))
  id = tx.new_id()
  @forms.insert(id, Form { owner: tx.user_id, latest: 1 })
  @insert_edition(id, 1, first)
  id
}

pub fn State.form(self, owning: Owning) -> Form {
  @forms.get(owning.form) else panic("a form is never removed")
}

pub fn State.add_analyst(edit self, owning: Owning, member: Str, name: Str) {
  var form = @form(owning)
  form.analysts[member] = name
  if form.analysts.size > max_analysts {
    fail error.conflict("a form has at most {max_analysts} analysts", code: "too_many_analysts")
  }

  @forms.put(owning.form, form)
}

pub fn State.remove_analyst(edit self, owning: Owning, member: Str) {
  var form = @form(owning)
  form.analysts.retain((id, _) => id != member)
  @forms.put(owning.form, form)
}

// Returns the new edition's number.
pub fn State.add_edition(edit self, owning: Owning, take edition: Edition) -> Int {
  form = @form(owning)
  if form.latest >= max_editions {
    fail error.conflict("a form has at most {max_editions} editions", code: "too_many_editions")
  }

  @charge(form.owner, cost_of(edition))
  latest = form.latest + 1
  @forms.put(owning.form, Form { ..form, latest })
  @insert_edition(owning.form, latest, edition)
  latest
}

// This isn't stored, since every new edition would then write all of it again.
pub fn State.catalog(self, form: Str) -> Catalog {
  var catalog = Catalog {}
  for row in @editions.all().under(form).reversed() { catalog.add(row.value().items) }
  catalog
}

// Adds the editions after `seen` to a catalog of those up to it. The result is for finding
// conflicts, since it doesn't have the newest words and order.
pub fn State.caught_up(self, form: Str, seen: Int, take catalog: Catalog) -> Catalog {
  for row in @editions.all().under(form).after((form, seen)) { catalog.add(row.value().items) }
  catalog
}

// Fails unless this is the edition that respondents are now given.
pub fn State.check_is_latest(self, form: Str, edition: Int) {
  if error.found(@forms.get(form)).latest != edition {
    fail error.conflict("the form has a newer edition", code: "old_edition")
  }
}

// Returns the new submission's id.
pub fn State.add_submission(
  edit self,
  edit tx: Tx,
  form: Str,
  edition: Int,
  accepted: Accepted,
) -> Text {
  // The new row has the accepted answers and nothing more, and no other row changes.
  claim if succeeds {
    @submissions.differs_only_at(old @submissions, result)
      and @submissions.row(result) is some(row)
      and row.form == form
      and row.edition == edition
      and identical(row.answers, accepted.answers)
  }

  claim if succeeds and (old self).is_valid() { @is_valid() }

  @check_is_latest(form, edition)

  // The review came before this write, so only a test here can tie it to the stored edition.
  if @editions.read((form, edition), stored => stored == accepted.edition) != true {
    panic("a submission is stored under the edition that it was reviewed against")
  }

  answers = accepted.answers
  @charge(tx.user_id, memory_of(answers))
  id = tx.new_id()
  @submissions.insert(id, Submission { form, edition, at: tx.now, answers })
  size_before = @memory_of_tally(form, edition)
  if not @tallies.update((form, edition), tally => tally.add_from_review(accepted)) {
    panic("every edition has a tally")
  }

  @charge_for_growth(form, @memory_of_tally(form, edition) - size_before)
  id
}

// Returns a form's submissions, oldest first.
pub fn State.submissions_of(
  self,
  owning: Owning,
) -> store.Iter<Text, Submission, store.InMemory, store.ByIndex<Text>> {
  @submissions.all_with_key(it => it.form, owning.form)
}

fn State.edition(self, form: Str, number: Int) -> Edition {
  @editions.get((form, number)) else panic("an edition is never removed")
}

fn State.tally(self, form: Str, number: Int) -> Tally {
  @tallies.get((form, number)) else panic("every edition has a tally")
}

pub State is saved_state.Stored {
  keeps_members = true

  // This runs after every change. If a rule is broken, nothing is saved.
  fn rules(before: State, after: State, edit tx: Tx) {
    // A new table won't compile until it's listed here.
    State { forms, editions, submissions, tallies, bytes_used: _, key_uses: _ } = after

    only_own_forms = forms.all_changes(before.forms, (_, old_form, new_form) => {
      new_form?.owner == tx.user_id and (old_form is none or old_form?.owner == tx.user_id)
    })

    kept_only_own_forms =
      tx.keeps_rule("a form is changed only by its owner, and stays theirs", only_own_forms)
    proved require kept_only_own_forms

    owner_publishes = editions.all_changes(
      before.editions,
      ((form, _), _, _) => forms.get(form)?.owner == tx.user_id,
    )

    kept_owner_publishes =
      tx.keeps_rule("only a form's owner publishes its editions", owner_publishes)
    proved require kept_owner_publishes

    editions_are_fixed = editions.all_old_rows(before.editions, _ => false)
    kept_editions_are_fixed =
      tx.keeps_rule("an edition is never changed or removed", editions_are_fixed)
    proved require kept_editions_are_fixed

    submissions_are_fixed = submissions.all_old_rows(before.submissions, _ => false)
    kept_submissions_are_fixed =
      tx.keeps_rule("a submission is never changed or removed", submissions_are_fixed)
    proved require kept_submissions_are_fixed

    counted_once = submissions.totals_match(
      before.submissions,
      key: submission => (submission.form, submission.edition),
      amount: _ => 1,
      totals: tallies,
      totals_before: before.tallies,
      total: tally => tally.submissions(),
    )

    kept_counted_once =
      tx.keeps_rule("each submission is counted once, for its own edition", counted_once)
    proved require kept_counted_once

    // This is only proved, since a recount at every write would be slow. See validity.stet.
    if not tx.skips_proof {
      proved require if before.is_valid() { after.is_valid() }
    }
  }
}
