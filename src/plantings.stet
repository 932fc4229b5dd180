// The register of trees. Each has a row of its own, but a supervisor deals with them by the
// planting.
import calls { Edit, Seen }
import fields
import time
import server/backend { Now, Staff, User }
import ../share/press { Press }
import ../share/tags { Tag, TagRange }
import ../share/thirst_rule { TreeSize }
import ../share/units { Name }
import ../share/work { Work }
import ./access
import ./calendar { Calendar }
import ./checks
import ./lookup
import ./state { State, Tree }

pub data Stock { species: Name, size: TreeSize = :medium, planted_on: time.Date }

// Trees of the same stock whose tags follow one another.
pub data Planting { tags: TagRange, stock: Stock }

pub Stock is fields.Fields
pub Planting is fields.Fields

pub fn stock_of(tree: Tree) -> Stock {
  Stock { species: tree.species, size: tree.size, planted_on: tree.planted_on }
}

export query list(_user: User, db: State, park_id: Text) -> List<Planting> { in_park(db, park_id) }

fn in_park(db: State, park_id: Str) -> List<Planting> {
  var plantings = List<Planting>()
  for row in db.trees.all_with_key(it => it.park, park_id) {
    (tag, stock) = (row.key(), stock_of(row.value()))
    if plantings.last() is some(last)
        and last.stock == stock
        and last.tags.extended_to(tag) is some(longer) {
      plantings[plantings.size - 1].tags = longer
    } else {
      plantings.push(Planting { tags: TagRange { first: tag, last: tag }, stock })
    }
  }

  plantings
}

export mutation add(
  _: Staff,
  edit db: State,
  now: Now,
  park_id: Text,
  planting: Planting,
  _press: Press = 0,
) {
  _ = lookup.park(db, park_id)
  check_date(db, now, planting.stock)
  Stock { species, size, planted_on } = planting.stock
  for tag in planting.tags.first..=planting.tags.last {
    invariant keeps_tree_rules(old db, db)

    if db.trees.get(tag) is some(other) {
      fail calls.invalid("Tag {tag} is already on a tree in {lookup.park(db, other.park_id).name}.")
    }

    db.trees.insert(tag, Tree { park_id, species, size, planted_on })
  }
}

// `whole` is the planting's tags. The change may narrow those, to edit only some of its trees.
export mutation update(
  _: Staff,
  edit db: State,
  now: Now,
  whole: TagRange,
  change: Edit<Planting>,
  _press: Press = 0,
) -> Planting {
  // Just the trees in the range change, and only in their species, size and planting day.
  claim if succeeds {
    whole.first <= result.tags.first
      and result.tags.last <= whole.last
      and is_restocked(old db, db, result.tags.first, result.tags.last, result.stock)
  }

  edited = change.over(saved_planting(db, whole))
  check_inside(edited.tags, whole)
  check_date(db, now, edited.stock)
  Stock { species, size, planted_on } = edited.stock
  for tag in edited.tags.first..=edited.tags.last {
    invariant keeps_tree_rules(old db, db)
    invariant is_restocked(old db, db, edited.tags.first, tag - 1, edited.stock)

    db.trees.put(tag, Tree { ..lookup.tree(db, tag), species, size, planted_on })
  }

  edited
}

// For trees that were registered by mistake. `range` is all or part of the planting.
export mutation remove(
  _: Staff,
  edit db: State,
  seen: Seen<Planting>,
  range: TagRange,
  _press: Press = 0,
) {
  // Just the trees in the range go.
  claim if succeeds {
    seen.value.tags.first <= range.first
      and range.last <= seen.value.tags.last
      and is_cleared(old db, db, range.first, range.last)
  }

  seen.check_unchanged(saved_planting(db, seen.value.tags))
  check_inside(range, seen.value.tags)
  check_unnamed(db, range)
  for tag in range.first..=range.last {
    invariant keeps_tree_rules(old db, db)
    invariant is_cleared(old db, db, range.first, tag - 1)
    invariant every other: Tag {
      db.last_stops.row(other)
        == if range.first <= other < tag { none } else { (old db).last_stops.row(other) }
    }

    db.trees.remove(tag)
    db.last_stops.remove(tag)
  }
}

fn saved_planting(db: State, range: TagRange) -> Planting {
  in_park(db, lookup.tree(db, range.first).park_id).first_where(it => it.tags == range)
    else fail calls.not_found("Trees {range.label()} have changed since you saw them.")
}

fn check_inside(range: TagRange, whole: TagRange) {
  if not (whole.has(range.first) and whole.has(range.last)) {
    fail calls.invalid("That reaches outside this planting, which is {whole.label()}.")
  }
}

fn check_unnamed(db: State, range: TagRange) {
  claim succeeds == every number: Int, tag: Tag {
    if db.entries.row(number) is some(saved) and saved.names(tag) {
      tag < range.first or tag > range.last
    }
  }

  for row in db.entries.all() {
    if row.value().named_tags() is some(named) and named.overlaps(range) {
      verb = if skips_all(row.value().report().work, range) { "skips" } else { "waters" }
      fail calls.invalid("Entry {row.key()} {verb} some of these trees, so they can't be removed.")
    }
  }
}

fn skips_all(done: Work, range: TagRange) -> Bool {
  :run(run) = done else return false
  for tag in range.first..=range.last {
    if run.waters(tag) { return false }
  }

  true
}

fn check_date(db: State, now: Moment, stock: Stock) {
  checks.check_year(stock.planted_on)
  if stock.planted_on > Calendar(db.rule).date(now) {
    fail calls.invalid("That day hasn't come yet. Add trees once they're in the ground.")
  }
}

spec fn is_restocked(before: State, after: State, first: Int, last: Int, stock: Stock) -> Bool {
  Stock { species, size, planted_on } = stock
  every tag: Tag {
    if first <= tag <= last {
      before.trees.row(tag) is some(was)
        and after.trees.row(tag) == Tree { ..was, species, size, planted_on }
    } else {
      after.trees.row(tag) == before.trees.row(tag)
    }
  }
}

spec fn is_cleared(before: State, after: State, first: Int, last: Int) -> Bool {
  every tag: Tag {
    after.trees.row(tag) == if first <= tag <= last { none } else { before.trees.row(tag) }
  }
}

// What a loop over trees has to keep true, for the proofs of `State.rules` and `State.invariants`.
pub spec fn keeps_tree_rules(before: State, after: State) -> Bool {
  every tag: Tag {
    if after.trees.row(tag) is some(tree) {
      was = before.trees.row(tag)
      (was?.park_id == tree.park_id or after.parks.row(tree.park_id) is not none)
        and (was?.planted_on == tree.planted_on or tree.planted_on.year >= 2000)
    }
  }
}
