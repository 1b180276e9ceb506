// Results that are broken down. The running totals can't tell which answers came together, so a
// breakdown counts the stored submissions again, one at a time.
import error
import format
import json { Json }
import ./access { Role }
import ./catalog { Catalog }
import ./editions { Layout }
import ./figures { Figure, share }
import ./filters { Filter }
import ./groups { Group, Heading }
import ./per_option { OptionTallies }
import ./results { Results }
import ./room { Room, max_reply_size, too_large }
import ./submissions { Answers }
import ./tallies { Tally }

// `by` is the id of the question to split by. Only tests change `max_size`.
pub data Wanted {
  filter: Filter? = none,
  by: Text?,
  per_option: Bool,
  max_size: Int = max_reply_size,
}

pub fn Wanted.is_plain(self) -> Bool { @filter is none and not @has_parts() }

pub fn Wanted.has_parts(self) -> Bool { @by is not none or @per_option }

// Fails unless these results list what the filter and the split name.
pub fn Wanted.check_is_listed(self, all: Results) {
  if @filter is some(filter) { filter.check_is_listed(all) }
  if @by is some(by) and groups.splitting_question(all, by) is none { fail bad_split() }
}

pub type GroupKind = answered | skipped | never_asked | pooled
pub data GroupResult { kind: GroupKind, option: Text?, label: Text?, results: Results }
pub data Breakdown is Json { whole: format.Flat<Results>, groups: List<GroupResult>? }

// No group has fewer than five submissions, unless it's the only one.
pub spec fn Breakdown.hides_small_groups(self) -> Bool {
  all = @groups else return true
  all.size == 1 or every group in all { group.results.submissions >= 5 }
}

pub spec fn Breakdown.groups_add_up(self) -> Bool {
  every group in @groups else [] { group.results.add_up() }
}

// Fails if the reply would be too large.
pub fn Breakdown.encoded(self, wanted: Wanted) -> Text {
  reply = json.encode(self)
  if reply.size > wanted.max_size { fail too_large() }
  reply
}

data GroupTally {
  group: Group,
  tally: Tally = Tally.empty(),
  options: OptionTallies = OptionTallies(),
}

// A breakdown that's being counted.
pub type Counting {
  wanted: Wanted,
  catalog: Catalog,
  whole: Results,
  options: OptionTallies = OptionTallies(),
  groups: List<GroupTally>,
  room: Room,
}

pub spec fn Counting.hides_small_groups(self) -> Bool {
  @groups.size == 1 or every counted in @groups { counted.group.submissions >= 5 }
}

pub spec fn Counting.totals(self) -> Results { @whole }

// `whole` is the results that are to be broken down, which were made from `catalog`.
pub fn Counting.new(
  wanted: Wanted,
  role: Role,
  take whole: Results,
  take catalog: Catalog,
) -> Counting {
  claim if succeeds and role is :analyst { result.hides_small_groups() }
  claim if succeeds { identical(result.totals(), whole) }

  shown: List<Group> = match wanted.by {
    some(by) => groups.split(role, whole, by) else panic("by is checked before anything is counted")
    none => []
  }

  room = Room(wanted.max_size, whole, catalog, shown.size)
  Counting { wanted, catalog, whole, groups: shown.map(group => GroupTally { group }), room }
}

pub fn bad_split() -> error.Error {
  error.bad_request(
    "by must name a choice or yes_no question in these results, outside any section",
    code: "bad_split",
  )
}

pub fn Counting.add(edit self, layout: Layout, answers: Answers) {
  claim if (old self).hides_small_groups() { @hides_small_groups() }
  claim identical(@totals(), (old self).totals())

  // The submission is counted in full in one group, and in no other.
  claim if succeeds and @wanted.by is some(by) {
    own = (old self).place_of(groups.heading_of(by, layout, answers.values))
    @groups.size == old @groups.size and 0 <= own < @groups.size and every at in 0..@groups.size {
      every figure: Figure {
        @groups[at].tally.figure(figure)
          == (old @groups)[at].tally.figure(figure)
            + if at == own { share(figure, layout.edition, answers) } else { 0 }
      }
    }
  }

  if @wanted.per_option { @options.add(layout, answers, @catalog, edit @room) }

  by = @wanted.by else return
  edit counted = @groups[@place_of(groups.heading_of(by, layout, answers.values))]
  counted.tally.add_from_answers(layout, answers)
  if @wanted.per_option { counted.options.add(layout, answers, @catalog, edit @room) }
}

// A group that isn't listed is in the pool.
fn Counting.place_of(self, heading: Heading) -> Int {
  if @groups.find_where(counted => counted.group.heading == heading) is some(at) { return at }
  @groups.find_where(counted => counted.group.heading is :pooled)
    else panic("every submission has a group")
}

// Call this once every submission in the whole has been added.
pub fn Counting.finish(take self) -> Breakdown {
  claim if @hides_small_groups() { result.hides_small_groups() }
  claim result.groups_add_up()
  claim result.whole.value.has_totals_of(@totals())
  claim if @totals().add_up() { result.whole.value.add_up() }

  Counting { wanted, catalog, whole, options, groups, .. } = take self
  var all = whole
  if wanted.per_option { options.write_into(edit all, catalog) }
  shown = groups.map(counted => counted.result(catalog, wanted.per_option))
  Breakdown {
    whole: format.Flat { value: all },
    groups: if wanted.by is none { none } else { shown },
  }
}

fn GroupTally.result(self, catalog: Catalog, per_option: Bool) -> GroupResult {
  claim result.results.submissions == @group.submissions and result.results.add_up()

  // Pooling went by the running totals, so it only protects anyone if they were right.
  if @tally.submissions() != @group.submissions {
    panic("a group has as many submissions as the running totals say")
  }

  (kind, option): (GroupKind, Text?) = match @group.heading {
    :answered(id) => (:answered, id)
    :skipped => (:skipped, none)
    :never_asked => (:never_asked, none)
    :pooled => (:pooled, none)
  }

  var results = Results.of(catalog, @tally)
  if per_option { @options.write_into(edit results, catalog) }
  GroupResult { kind, option, label: @group.label, results }
}
