// The stored data, and the rules that every change to it has to pass.
import server/saved_state { Tx }
import server/store
import ./roles { Role }
import ./rulebook { Buyer, Code, Product, Rulebook }

pub type State {
  pub draft_products: store.Table<Code, Product> = store.Table(),
  pub draft_buyers: store.Table<Code, Buyer> = store.Table(),
}

pub State is store.Tables

pub const database = saved_state.Database<State>.new()

// What the next edition would say if it were released now.
pub fn State.draft(self) -> Rulebook {
  Rulebook { products: @draft_products.all().to_map(), buyers: @draft_buyers.all().to_map() }
}

pub State is saved_state.Stored {
  keeps_members = true

  fn rules(before: State, after: State, edit tx: Tx) {
    // A new table won't compile until it's listed here. Give it a rule.
    State { draft_products: _, draft_buyers: _ } = after

    guard_draft(before, after, edit tx)
  }
}

fn State.has_same_draft(self, before: State) -> Bool {
  @draft_products.all_changes(before.draft_products, (_, _, _) => false)
    and @draft_buyers.all_changes(before.draft_buyers, (_, _, _) => false)
}

fn guard_draft(before: State, after: State, edit tx: Tx) {
  by_staff = tx.role >= Role.technician.rank or after.has_same_draft(before)
  tx.guard_rule("only staff edit the draft", by_staff)

  tx.guard_rule(
    "there are at most 1,000 products",
    after.draft_products.size() <= 1_000,
    message: "The draft has too many products.",
  )

  tx.guard_rule(
    "there are at most 100 buyers",
    after.draft_buyers.size() <= 100,
    message: "The draft has too many buyers.",
  )
}
