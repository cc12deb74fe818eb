// The stored data, and the rules that every change to it has to pass.
import server/saved_state { Tx }
import server/store
import ./roles { Role }
import ./rulebook { Product }

pub type State {
  pub draft_products: store.Table<Text, Product> = store.Table(),  // by code
}

pub State is store.Tables

pub const database = saved_state.Database<State>.new()

pub State is saved_state.Stored {
  keeps_members = true

  fn rules(before: State, after: State, edit tx: Tx) {
    // A new table won't compile until it's listed here. Give it a rule.
    State { draft_products: _ } = after

    guard_draft(before, after, edit tx)
  }
}

fn State.has_same_draft(self, before: State) -> Bool {
  @draft_products.all_changes(before.draft_products, (_, _, _) => false)
}

fn guard_draft(before: State, after: State, edit tx: Tx) {
  by_staff = tx.role >= Role.technician.rank or after.has_same_draft(before)
  tx.guard_rule("only staff edit the draft", by_staff)

  tx.guard_rule(
    "there are at most 1,000 products",
    after.draft_products.size() <= 1_000,
    message: "The draft has too many products.",
  )
}
