// The items of sections that repeat for a `choices` question, counted apart for each option.
import ./catalog { Catalog }
import ./editions { Layout }
import ./results { OptionItems, Results, add_up_to }
import ./room { Room }
import ./submissions { Answers }
import ./tallies { SheetTally }

// By section, and then by option. An option is only here once it has an item.
pub type OptionTallies { sections: Map<Text, Map<Text, SheetTally>> = Map() }

pub fn OptionTallies.new() -> OptionTallies { OptionTallies {} }

pub fn OptionTallies.add(
  edit self,
  layout: Layout,
  answers: Answers,
  catalog: Catalog,
  edit room: Room,
) {
  for section in layout.sections {
    entries = answers.entries.get(section.id) else continue
    some(:choices(options)) = answers.values.get(section.for_each) else continue
    edit tallies = @sections.get_or_insert(section.id, Map())

    // A section has an entry for each chosen option, in the respondent's order.
    for at, kept in entries {
      option = options[at]
      edit tally = tallies.get_or_insert_by(option, () => {
        room.reserve_option(section.id, catalog.questions[section.for_each].options[option])
        SheetTally.empty()
      })

      tally.add_from_answers(section.questions, answers.values, kept)
    }
  }
}

// `results` has to be for the submissions that were added, and made from `catalog`.
pub fn OptionTallies.write_into(self, edit results: Results, catalog: Catalog) {
  claim if (old results).add_up() { results.add_up() }
  claim results.submissions == old results.submissions
  claim results.has_totals_of(old results)

  for edit section in results.sections {
    if catalog.questions[section.for_each].answer_type is :choices {
      section.per_option = @listed(section.id, catalog)
    }
  }
}

fn OptionTallies.listed(self, section: Text, catalog: Catalog) -> List<OptionItems> {
  claim every entry in result { add_up_to(entry.questions, entry.items) }

  tallies = @sections.get(section) else return []
  known = catalog.sections[section]
  labels = catalog.questions[known.for_each].options
  tallies.keys()
    .sorted_by(id => labels.position(id) else panic("the catalog has every option"))
    .map(id => OptionItems.of(id, labels[id], catalog, known, tallies[id]))
}
