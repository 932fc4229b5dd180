// What the server saves, and the rules that every change has to follow. Rows are held in memory,
// and each change is synced to disk before the reply is sent.
import time
import server/members
import server/saved_state
import server/store
import ../share/press { Press }
import ../share/tags { Tag }
import ../share/thirst_rule { ThirstRule, TreeSize, usual_rule }
import ../share/units { Liters, Name, Position }
import ../share/write_off { WriteOff }
import ./entry { Entry, EntryIndexes, crew_correction_limit }
import ./roles { Role }
import ./tank

part state/rows, state/tanks, proofs/state

// Everyone who is signed in may read all of these rows, so none is private.
pub type State {
  // By user id. Show these to others, and not email addresses.
  pub names: store.Table<Text, UserName> = store.Table(),
  pub trucks: store.Table<Text, Truck> = store.Table(),  // by id
  pub parks: store.Table<Text, Park> = store.Table(),    // by id
  pub trees: store.Table<Tag, Tree, store.InMemory, TreeIndexes> = store.Table(),
  pub entries: store.Table<Int, Entry, store.InMemory, EntryIndexes> = store.Table(),  // from 1
  pub rule: ThirstRule = usual_rule,
  // The id of whoever last invited each person, by that person's id. An invitation that was saved
  // before senders were has no row.
  pub inviters: store.Table<Text, Text, store.InMemory, InviterIndexes> = store.Table(),
  // by id, which is the order they were added in
  pub stops: store.Table<Text, Stop> = store.Table(),
  // The id of the stop that each tree was last put in, so no tree can be in two. If that stop has
  // ended or gone, the tree is in none.
  pub last_stops: store.Table<Tag, Text, store.InMemory, LastStopIndexes> = store.Table(),
  // The number of the entry that each form saved, by its sender's id and the form's own.
  pub forms: store.Table<(Text, Int), Int> = store.Table(),
  // The press that last sent each person's invitation, by that person's id.
  pub sendings: store.Table<Text, Sending> = store.Table(),
}

pub State is store.Tables

pub fn State.stop_of(self, tag: Tag, now: Moment) -> Stop? {
  claim (result is not none)
    == (@last_stops.row(tag) is some(id) and @stops.row(id) is some(it) and now < it.ends_at)

  stop = try @stops.get(try @last_stops.get(tag))
  if stop.has_ended(now) { none } else { stop }
}

pub const database = saved_state.Database<State>.new()

// Users sign in with an email address that they've shown is theirs. Their session is in a cookie.
pub const store_options: saved_state.Options = saved_state.Options {
  members: members.Options {
    token_transport: :cookie,
    names: :confirmed_emails,
    top_role: Role.supervisor.rank(),  // so that a supervisor who leaves can be removed by another
  },
}

pub State is saved_state.Stored {
  keeps_members = true
  keeps_jobs = true
  staff_role = Role.supervisor.rank()  // The lowest rank for an export that takes `Staff`.

  // This runs after every change. If a rule is broken, nothing is saved. Each `proved require` has
  // `stet prove` show that no mutation can break that rule.
  fn rules(before: State, after: State, edit tx: saved_state.Tx) {
    State {
      names,
      trucks,
      parks,
      trees,
      entries,
      rule,
      inviters,
      stops,
      last_stops,
      forms,
      sendings,
    } = after

    is_supervisor = roles.is_supervisor(tx.role)

    only_own_name = names.all_changes(before.names, (member_id, _, _) => member_id == tx.user_id)
    kept_names =
      tx.keeps_rule("only a supervisor sets someone else's name", only_own_name or is_supervisor)
    proved require kept_names

    is_sender = inviters.all_new_values(before.inviters, it => it, id => id == tx.user_id)
      and (is_supervisor or inviters.all_changes(before.inviters, (_, _, _) => false))
      and (is_supervisor or sendings.all_changes(before.sendings, (_, _, _) => false))
    kept_sender = tx.keeps_rule("only a supervisor invites, in their own name", is_sender)
    proved require kept_sender

    is_same_setup = trucks.all_changes(before.trucks, (_, _, _) => false)
      and parks.all_changes(before.parks, (_, _, _) => false)
      and trees.all_changes(before.trees, (_, _, _) => false)
      and rule == before.rule
    kept_setup =
      tx.keeps_rule("only a supervisor changes the setup", is_supervisor or is_same_setup)
    proved require kept_setup

    is_signed = entries.all_new_values(before.entries, it => it.author_id, id => id == tx.user_id)
    kept_signed = tx.keeps_rule("nobody logs in someone else's name", is_signed)
    proved require kept_signed

    is_kept =
      entries.all_changes(before.entries, (_, was, now) => keeps_history(was, now, tx.user_id))
    kept_history = tx.keeps_rule("an entry is only ever added to, in one's own name", is_kept)
    proved require kept_history

    is_first = forms.all_changes(before.forms, ((sender_id, _), was, now) => {
      number = now else return false
      was is none
        and sender_id == tx.user_id
        and entries.has(number)
        and not before.entries.has(number)
    })

    kept_forms = tx.keeps_rule("a form saves one entry of its own, and keeps it", is_first)
    proved require kept_forms

    is_dated =
      entries.all_new_values(before.entries, it => it.last_written_at(), at => at == tx.now)
    kept_dated = tx.keeps_rule("an entry or a correction says when it was written", is_dated)
    proved require kept_dated

    is_own = entries.all_old_rows(before.entries, it => it.author_id == tx.user_id)
    kept_own = tx.keeps_rule("a crew corrects only its own entries", is_supervisor or is_own)
    proved require kept_own

    stays_struck = entries.all_changes(before.entries, (_, was, now) => {
      was?.is_struck_by_another() != true or now?.is_struck_by_another() == true
    })

    kept_struck =
      tx.keeps_rule("a crew can't undo someone else's strike", is_supervisor or stays_struck)
    proved require kept_struck

    is_short = entries.all_new_values(
      before.entries,
      it => it.corrections.size,
      size => size <= crew_correction_limit,
    )
    kept_short =
      tx.keeps_rule("a crew can't make an entry grow without end", is_supervisor or is_short)
    proved require kept_short

    is_dry =
      entries.all_changes(before.entries, (_, was, now) => not is_rain(was) and not is_rain(now))
    kept_rain = tx.keeps_rule("only a supervisor logs rain", is_supervisor or is_dry)
    proved require kept_rain

    is_past = entries.all_new_values(before.entries, it => it.report().at, at => at <= tx.now)
    kept_past = tx.keeps_rule("nobody logs work that hasn't happened", is_past)
    proved require kept_past

    is_recent = trees.all_new_values(before.trees, it => it.planted_on, day => day.year >= 2000)
    kept_recent = tx.keeps_rule("no tree is planted before the year 2000", is_recent)
    proved require kept_recent

    fits = after.entries_fit_their_tanks_since(before)
    kept_size = tx.keeps_rule("no entry moves more water than its tank holds", fits)
    proved require kept_size

    kept_covered = tx.keeps_rule("no tank is ever overdrawn", after.tanks_hold_out_since(before))
    proved require kept_covered

    has_trees = after.runs_keep_their_trees_since(before)
    kept_trees = tx.keeps_rule("a run that counts names only trees that exist", has_trees)
    proved require kept_trees

    // Those two rules only look at what a change touches. This says that that's enough.
    if not tx.skips_proof {
      proved require if before.runs_have_their_trees() { after.runs_have_their_trees() }
      proved require if before.no_tank_is_overdrawn() { after.no_tank_is_overdrawn() }
    }

    is_owned = stops.all_new_values(before.stops, it => it.added_by, id => id == tx.user_id)
    kept_owned = tx.keeps_rule("nobody takes a stop in someone else's name", is_owned)
    proved require kept_owned

    may_end =
      stops.all_old_rows(before.stops, it => it.added_by == tx.user_id or it.has_ended(tx.now))
    kept_stops = tx.keeps_rule("a crew releases only its own stops", is_supervisor or may_end)
    proved require kept_stops

    stays_put = last_stops.all_changes(before.last_stops, (tag, _, _) => {
      before.stop_of(tag, tx.now) is none or not trees.has(tag)
    })

    kept_put = tx.keeps_rule("a tree stays in its stop for as long as both last", stays_put)
    proved require kept_put

    has_left =
      trees.all_changes(before.trees, (tag, _, now) => now is not none or not last_stops.has(tag))
    kept_left = tx.keeps_rule("a tree that's removed leaves its stop", has_left)
    proved require kept_left
  }

  // The summary goes through the parks, and the accounts through the trucks. So a tree or an entry
  // that had lost its own would drop out of sight. These also run on rows that another build saved.
  fn invariants(before: State, after: State, edit checks: saved_state.Checks) {
    all_stay = after.parks.all_changes(before.parks, (_, _, now) => now is not none)
      and after.trucks.all_changes(before.trucks, (_, _, now) => now is not none)
    kept_all = checks.keeps_rule("no park or truck is removed", all_stay)
    proved require kept_all

    has_park = after.trees.all_changes(before.trees, (_, was, now) => {
      tree = now else return true
      was?.park_id == tree.park_id or after.parks.has(tree.park_id)
    })

    kept_park = checks.keeps_rule("a tree's park exists", has_park)
    proved require kept_park

    has_truck = after.entries.all_new_values(
      before.entries,
      it => it.report().work.truck_id(),
      named => if named is some(id) { after.trucks.has(id) } else { true },
    )
    kept_truck = checks.keeps_rule("an entry's truck exists", has_truck)
    proved require kept_truck
  }
}

// A new entry has no corrections, and all that can happen to an old one is that it gains one.
fn keeps_history(was: Entry?, now: Entry?, user_id: Str) -> Bool {
  current = now else return false
  earlier = was else return current.corrections.is_empty()
  latest = current.corrections.last() else return false
  var extended = copy earlier
  extended.corrections.push(latest)
  latest.by == user_id and current == extended
}

fn is_rain(row: Entry?) -> Bool { row is some(saved) and saved.report().work is :rain(_) }

pub fn State.entries_fit_their_tanks_since(self, before: State) -> Bool {
  @entries.all_changes(before.entries, (_, was, now) => @fits_its_tank(was, now))
}

// An entry that's already in the log may go on saying what it did, since a tank can be made
// smaller.
fn State.fits_its_tank(self, was: Entry?, now: Entry?) -> Bool {
  saved = now else return true
  truck_id = saved.report().work.truck_id() else return true
  liters = saved.movement()?.liters else return true
  if @trucks.get(truck_id) is some(truck) and liters <= truck.capacity { return true }
  earlier = was else return false
  not earlier.is_struck() and saved.report().stays_within(earlier.report())
}

pub fn State.tanks_hold_out_since(self, before: State) -> Bool {
  @entries.all_changes(
    before.entries,
    (_, was, now) => @tank_holds_out(was) and @tank_holds_out(now),
  )
}

// Whether the truck that an entry names has had enough water all along.
fn State.tank_holds_out(self, row: Entry?) -> Bool {
  saved = row else return true
  truck_id = saved.report().work.truck_id() else return true
  @overdraft(truck_id) is none
}

// The rule can be broken by saving a run, or by removing a tree.
pub fn State.runs_keep_their_trees_since(self, before: State) -> Bool {
  claim if @runs_have_their_trees() { result }

  @entries.all_changes(before.entries, (_, _, now) => @has_its_trees(now))
    and @only_unnamed_trees_go_since(before)
}

fn State.has_its_trees(self, row: Entry?) -> Bool {
  claim result == every tag: Tag {
    if row is some(saved) and saved.names(tag) { @trees.row(tag) is not none }
  }

  range = row?.named_tags() else return true
  for tag in range.first..=range.last {
    if not @trees.has(tag) { return false }
  }

  true
}

fn State.only_unnamed_trees_go_since(self, before: State) -> Bool {
  claim result or any number: Int, tag: Tag {
    @entries.row(number) is some(saved)
      and saved.names(tag)
      and before.trees.row(tag) is not none
      and @trees.row(tag) is none
  }

  // Most changes remove no tree, and needn't read the whole log.
  if @trees.all_changes(before.trees, (_, _, now) => now is not none) { return true }
  named = @entries.all().values().filter_map(it => it.named_tags())
  @trees.all_changes(
    before.trees,
    (tag, _, now) => now is not none or not named.any(range => range.has(tag)),
  )
}

pub spec fn State.runs_have_their_trees(self) -> Bool {
  opaque

  every number: Int, tag: Tag {
    if @entries.row(number) is some(saved) and saved.names(tag) { @trees.row(tag) is not none }
  }
}

pub proof fn a_new_log_names_no_missing_tree() { claim State {}.runs_have_their_trees() }
