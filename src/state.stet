// The stored data, and the rules that it follows. Rows are kept in memory, and each change is
// synced to a log on disk before its response is sent.
import server/saved_state { Tx }
import server/store
import ./questions { Label }

pub data Form { owner: Text, title: Label }

pub type State { pub readonly forms: store.Table<Text, Form> = store.Table() }
pub State is store.Tables

pub const database = saved_state.Database<State>.new()

// Returns the id of the new form, which belongs to whoever the change is for.
pub fn State.add_form(edit self, edit tx: Tx, title: Label) -> Text {
  id = tx.new_id()
  @forms.insert(id, Form { owner: tx.user_id, title })
  id
}

pub State is saved_state.Stored {
  keeps_members = true

  // This runs after every change. If a rule is broken, nothing is saved.
  fn rules(before: State, after: State, edit tx: Tx) {
    // A new table won't compile until it's listed here.
    State { forms } = after

    only_own_forms = forms.all_changes(before.forms, (_, old_form, new_form) => {
      new_form?.owner == tx.user_id and (old_form is none or old_form?.owner == tx.user_id)
    })

    tx.guard_rule("a form is changed only by its owner, and stays theirs", only_own_forms)
  }
}
