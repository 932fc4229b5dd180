// What the server saves. Rows are held in memory, and each change is synced to disk before the
// reply is sent. The rows' types, and the rules that every change has to follow, are in state/.
import time
import server/members
import server/saved_state
import server/store
import ../share/press { Press }
import ../share/tags { Tag }
import ../share/thirst_rule { ThirstRule, TreeSize, usual_rule }
import ../share/units { Liters, Name, Position }
import ../share/write_off { WriteOff }
import ./entry { Entry, EntryIndexes, crew_correction_limit }
import ./roles { Role }
import ./tank

part state/rows, state/tanks, proofs/state
part state/account_rules, state/setup_rules, state/entry_rules, state/water_rules, state/stop_rules

// Everyone who is signed in may read all of these rows, so none is private.
pub type State {
  // By user id. Show these to others, and not email addresses.
  pub names: store.Table<Text, UserName> = store.Table(),
  pub trucks: store.Table<Text, Truck> = store.Table(),  // by id
  pub parks: store.Table<Text, Park> = store.Table(),    // by id
  pub trees: store.Table<Tag, Tree, store.InMemory, TreeIndexes> = store.Table(),
  pub entries: store.Table<Int, Entry, store.InMemory, EntryIndexes> = store.Table(),  // from 1
  pub rule: ThirstRule = usual_rule,
  // The id of whoever last invited each person, by that person's id. An invitation that was saved
  // before senders were has no row.
  pub inviters: store.Table<Text, Text, store.InMemory, InviterIndexes> = store.Table(),
  // by id, which is the order they were added in
  pub stops: store.Table<Text, Stop> = store.Table(),
  // The id of the stop that each tree was last put in, so no tree can be in two. If that stop has
  // ended or gone, the tree is in none.
  pub last_stops: store.Table<Tag, Text, store.InMemory, LastStopIndexes> = store.Table(),
  // These two are for lost_replies.stet.
  // The number of the entry that each form saved, by its sender's id and the form's own.
  pub forms: store.Table<(Text, Int), Int> = store.Table(),
  // The press that last sent each person's invitation, by that person's id.
  pub sendings: store.Table<Text, Sending> = store.Table(),
}

pub State is store.Tables

pub fn State.stop_of(self, tag: Tag, now: Moment) -> Stop? {
  claim (result is not none)
    == (@last_stops.row(tag) is some(id) and @stops.row(id) is some(it) and now < it.ends_at)

  stop = try @stops.get(try @last_stops.get(tag))
  if stop.has_ended(now) { none } else { stop }
}

pub const database = saved_state.Database<State>.new()

// Users sign in with an email address that they've shown is theirs. Their session is in a cookie.
pub const store_options: saved_state.Options = saved_state.Options {
  members: members.Options {
    token_transport: :cookie,
    names: :confirmed_emails,
    top_role: Role.supervisor.rank(),  // so that a supervisor who leaves can be removed by another
  },
}

pub State is saved_state.Stored {
  keeps_members = true
  keeps_jobs = true
  staff_role = Role.supervisor.rank()  // The lowest rank for an export that takes `Staff`.

  // This runs after every change. If a rule is broken, nothing is saved. Each `proved require` in
  // these groups has `stet prove` show that no mutation can break that rule.
  fn rules(before: State, after: State, edit tx: saved_state.Tx) {
    // A new table won't compile until it's listed here, so that it isn't left without rules.
    State {
      names: _,
      inviters: _,
      sendings: _,
      trucks: _,
      parks: _,
      trees: _,
      rule: _,
      entries: _,
      forms: _,
      stops: _,
      last_stops: _,
    } = after

    account_rules(before, after, edit tx)
    setup_rules(before, after, edit tx)
    record_rules(before, after, edit tx)
    crew_rules(before, after, edit tx)
    water_rules(before, after, edit tx)
    stop_rules(before, after, edit tx)

    // The rules about runs' trees and about tanks only look at what a change touches. This says
    // that that's enough. It has to be here, since the groups' own `proved require` lines only
    // pass on to each mutation if this function has one too.
    if not tx.skips_proof {
      proved require if before.runs_have_their_trees() { after.runs_have_their_trees() }
      proved require if before.no_tank_is_overdrawn() { after.no_tank_is_overdrawn() }
    }
  }

  // The summary goes through the parks, and the accounts through the trucks. So a tree or an entry
  // that had lost its own would drop out of sight. These also run on rows that another build saved.
  fn invariants(before: State, after: State, edit checks: saved_state.Checks) {
    removes_none = after.parks.all_changes(before.parks, (_, _, now) => now is not none)
      and after.trucks.all_changes(before.trucks, (_, _, now) => now is not none)
    kept_all = checks.keeps_rule("no park or truck is removed", removes_none)
    proved require kept_all

    trees_have_parks = after.trees.all_changes(before.trees, (_, was, now) => {
      tree = now else return true
      was?.park_id == tree.park_id or after.parks.has(tree.park_id)
    })

    kept_parks = checks.keeps_rule("a tree's park exists", trees_have_parks)
    proved require kept_parks

    entries_have_trucks = after.entries.all_new_values(
      before.entries,
      it => it.report().work.truck_id(),
      named => if named is some(id) { after.trucks.has(id) } else { true },
    )
    kept_trucks = checks.keeps_rule("an entry's truck exists", entries_have_trucks)
    proved require kept_trucks
  }
}
