// What's saved for a report: its time to the minute, and the dead trees that a run skips.
import ../share/tags { Tag }
import ../share/work { Report, Run }
import ../share/work_time { to_the_minute }
import ./state { State }

// What's saved for a report that someone sent. `standing` is the version that it corrects.
pub fn as_saved(db: State, sent: Report, standing: Report?) -> Report {
  claim result.at == sent.at.round_down(1m) and result.note == sent.note
  claim if sent.work is :run(typed) {
    result.work is :run(saved)
      and saved == Run { ..typed, skipped: saved.skipped }
      and skips_by_the_rule(db, saved, result.at, standing)
  } else {
    result.work == sent.work
  }

  at = to_the_minute(sent.at)
  :run(run) = sent.work else return Report { ..sent, at }
  skipping = run.with_skips(at, standing, tag => db.trees.get(tag)?.was_written_off(at) else false)
  Report { ..sent, at, work: :run(skipping) }
}

// It skips just the dead trees in its range, unless it corrects neither the range nor the time.
spec fn skips_by_the_rule(db: State, run: Run, at: Moment, standing: Report?) -> Bool {
  if standing?.work is some(:run(was)) and was.tags == run.tags and standing?.at == at {
    return run.skipped == was.skipped
  }

  every tag: Tag {
    run.skipped.has(tag) == (run.tags.first <= tag <= run.tags.last and is_dead(db, tag, at))
  }
}

spec fn is_dead(db: State, tag: Tag, at: Moment) -> Bool {
  db.trees.row(tag) is some(tree) and tree.was_written_off(at)
}

// A run with no dead tree in its range is saved as it was typed, and draws a share for every tag.
pub proof fn a_living_row_is_watered_whole(db: State, typed: Run, at: Moment) {
  require typed.skipped.is_empty()
  require every tag: Tag {
    if typed.tags.has(tag) { not is_dead(db, tag, at.round_down(1m)) }
  }

  claim if as_saved(db, Report { at, work: :run(typed) }, standing: none) returns saved {
    saved.work == :run(typed)
      and saved.work.liters() == (typed.tags.last - typed.tags.first + 1) * typed.liters_each
  }
}
