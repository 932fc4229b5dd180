// The rules about the trucks, the parks, the trees and the thirst rule.
part of state

fn setup_rules(before: State, after: State, edit tx: saved_state.Tx) {
  is_supervisor = roles.is_supervisor(tx.role)

  changes_no_setup = after.trucks.all_changes(before.trucks, (_, _, _) => false)
    and after.parks.all_changes(before.parks, (_, _, _) => false)
    and after.trees.all_changes(before.trees, (_, _, _) => false)
    and after.rule == before.rule
  kept_setup =
    tx.keeps_rule("only a supervisor changes the setup", is_supervisor or changes_no_setup)
  proved require kept_setup

  planted_since_2000 =
    after.trees.all_new_values(before.trees, it => it.planted_on, day => day.year >= 2000)
  kept_planting_days = tx.keeps_rule("no tree is planted before the year 2000", planted_since_2000)
  proved require kept_planting_days

  runs_have_trees = after.runs_keep_their_trees_since(before)
  kept_trees = tx.keeps_rule("a run that counts names only trees that exist", runs_have_trees)
  proved require kept_trees
}

// The rule can be broken by saving a run, or by removing a tree.
pub fn State.runs_keep_their_trees_since(self, before: State) -> Bool {
  claim if @runs_have_their_trees() { result }

  @entries.all_changes(before.entries, (_, _, now) => @has_its_trees(now))
    and @only_unnamed_trees_go_since(before)
}

fn State.has_its_trees(self, row: Entry?) -> Bool {
  claim result == every tag: Tag {
    if row is some(saved) and saved.names(tag) { @trees.row(tag) is not none }
  }

  range = row?.named_tags() else return true
  for tag in range.first..=range.last {
    if not @trees.has(tag) { return false }
  }

  true
}

fn State.only_unnamed_trees_go_since(self, before: State) -> Bool {
  claim result or any number: Int, tag: Tag {
    @entries.row(number) is some(saved)
      and saved.names(tag)
      and before.trees.row(tag) is not none
      and @trees.row(tag) is none
  }

  // Most changes remove no tree, and needn't read the whole log.
  if @trees.all_changes(before.trees, (_, _, now) => now is not none) { return true }
  named = @entries.all().values().filter_map(it => it.named_tags())
  @trees.all_changes(
    before.trees,
    (tag, _, now) => now is not none or not named.any(range => range.has(tag)),
  )
}

pub spec fn State.runs_have_their_trees(self) -> Bool {
  opaque

  every number: Int, tag: Tag {
    if @entries.row(number) is some(saved) and saved.names(tag) { @trees.row(tag) is not none }
  }
}

pub proof fn a_new_log_names_no_missing_tree() { claim State {}.runs_have_their_trees() }
