// How much of the server's memory each member may fill, and what they're charged for.
part of state

const member_quota = 256 << 20  // bytes of memory
const row_overhead = 1_024      // What an edition or a submission costs, beyond its own size.

fn State.charge(edit self, member: Str, size: Int) {
  used = (@bytes_used.get(member) else 0) + size + row_overhead
  if used > member_quota {
    fail error.conflict("you've used all of your storage", code: "over_quota")
  }

  @bytes_used.put(member, used)
}

// Rows are kept in memory, where short answers take many times the size of their JSON. The estimate
// may change with the toolchain, which is harmless, since a row is never measured again.
fn memory_of<T: Owned>(value: T) -> Int {
  bytes.memory_size(value) else panic("a row is plain data")
}

// A tally grows when an option is first chosen. The owner pays for that, even past their quota,
// since refusing a respondent would tell them something about the totals.
fn State.charge_for_growth(edit self, form: Str, growth: Int) {
  if growth == 0 { return }
  owner = @forms.read(form, row => Text(row.owner)) else panic("a form is never removed")
  @bytes_used.put(owner, (@bytes_used.get(owner) else 0) + growth)
}

fn State.memory_of_tally(self, form: Str, number: Int) -> Int {
  @tallies.read((form, number), tally => memory_of(tally)) else panic("every edition has a tally")
}

fn cost_of(edition: Edition) -> Int { memory_of(edition) + memory_of(Tally(edition)) }
