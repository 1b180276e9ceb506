// Names for the numbers in the results. These are only for proofs.

// A number that's kept for each question. `picked` is for an option's id, or "yes" or "no", and
// `sum` is in a Number's units.
pub type Count = answered | skipped | never_asked | picked(Text) | sum

pub type Figure =
  | submissions
  | question(id: Text, count: Count)
  | shown(section: Text)
  | items(section: Text)
  | inside(section: Text, id: Text, count: Count)
