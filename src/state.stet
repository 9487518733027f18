// The stored data, and the rules that every change to it has to follow.
import server/saved_state { Tx }
import server/store
import ./catalog { Policy, Respect, Route, Vehicle }
import ./roles { Role }

pub data RespectIndexes { feature: store.Index<Text> }

pub RespectIndexes is store.Indexes<Text, Respect> {
  fn add_keys(edit self, _name: Text, respect: Respect) {
    for variant in respect.features { @feature.add_unique(variant.name) }
  }
}

pub type State {
  pub respects: store.Table<Text, Respect, store.InMemory, RespectIndexes> = store.Table(),
  pub vehicles: store.Table<Text, Vehicle> = store.Table(),
  pub routes: store.Table<Text, Route> = store.Table(),
  pub policy: Policy = Policy { max_gap_days: 90 },
}

pub State is store.Tables

pub const database = saved_state.Database<State>.new()

pub State is saved_state.Stored {
  keeps_members = true

  fn rules(before: State, after: State, edit tx: Tx) {
    // A new table won't compile until it's listed here.
    State { respects, vehicles, routes, policy } = after

    is_manager = tx.role >= Role.manager.rank
    by_managers = respects.all_changes(before.respects, (_, _, _) => is_manager)
      and vehicles.all_changes(before.vehicles, (_, _, _) => is_manager)
      and routes.all_changes(before.routes, (_, _, _) => is_manager)
      and (policy == before.policy or is_manager)
    tx.guard_rule("only a manager describes the school", by_managers)

    tx.guard_rule(
      "the school is within its quotas",
      respects.size() <= 32 and vehicles.size() <= 200 and routes.size() <= 100,
      message: "A school can have at most 32 respects, 200 vehicles and 100 routes.",
    )
  }
}
