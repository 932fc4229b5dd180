// The rules about the log's entries. Those about their water are in water_rules.stet.
part of state

// What keeps the log a true record, whoever writes in it.
fn record_rules(before: State, after: State, edit tx: saved_state.Tx) {
  logs_in_own_name =
    after.entries.all_new_values(before.entries, it => it.author_id, id => id == tx.user_id)
  kept_authors = tx.keeps_rule("nobody logs in someone else's name", logs_in_own_name)
  proved require kept_authors

  only_adds_versions =
    after.entries.all_changes(before.entries, (_, was, now) => keeps_history(was, now, tx.user_id))
  kept_history =
    tx.keeps_rule("an entry is only ever added to, in one's own name", only_adds_versions)
  proved require kept_history

  each_form_saves_once = after.forms.all_changes(before.forms, ((sender_id, _), was, now) => {
    number = now else return false
    was is none
      and sender_id == tx.user_id
      and after.entries.has(number)
      and not before.entries.has(number)
  })

  kept_forms =
    tx.keeps_rule("a form saves one entry of its own, and keeps it", each_form_saves_once)
  proved require kept_forms

  is_written_now =
    after.entries.all_new_values(before.entries, it => it.last_written_at(), at => at == tx.now)
  kept_dates = tx.keeps_rule("an entry or a correction says when it was written", is_written_now)
  proved require kept_dates

  has_happened =
    after.entries.all_new_values(before.entries, it => it.report().at, at => at <= tx.now)
  kept_past = tx.keeps_rule("nobody logs work that hasn't happened", has_happened)
  proved require kept_past
}

// A new entry has no corrections, and all that can happen to an old one is that it gains one.
fn keeps_history(was: Entry?, now: Entry?, user_id: Str) -> Bool {
  current = now else return false
  earlier = was else return current.corrections.is_empty()
  latest = current.corrections.last() else return false
  var extended = copy earlier
  extended.corrections.push(latest)
  latest.by == user_id and current == extended
}

// What only a supervisor may do in the log.
fn crew_rules(before: State, after: State, edit tx: saved_state.Tx) {
  is_supervisor = roles.is_supervisor(tx.role)

  changes_own_entries = after.entries.all_old_rows(before.entries, it => it.author_id == tx.user_id)
  kept_own =
    tx.keeps_rule("a crew corrects only its own entries", is_supervisor or changes_own_entries)
  proved require kept_own

  leaves_others_strikes = after.entries.all_changes(before.entries, (_, was, now) => {
    was?.is_struck_by_another() != true or now?.is_struck_by_another() == true
  })

  kept_strikes =
    tx.keeps_rule("a crew can't undo someone else's strike", is_supervisor or leaves_others_strikes)
  proved require kept_strikes

  within_correction_limit = after.entries.all_new_values(
    before.entries,
    it => it.corrections.size,
    size => size <= crew_correction_limit,
  )
  kept_limit = tx.keeps_rule(
    "a crew can't make an entry grow without end",
    is_supervisor or within_correction_limit,
  )
  proved require kept_limit

  touches_no_rain = after.entries.all_changes(
    before.entries,
    (_, was, now) => not is_rain(was) and not is_rain(now),
  )
  kept_rain = tx.keeps_rule("only a supervisor logs rain", is_supervisor or touches_no_rain)
  proved require kept_rain
}

fn is_rain(row: Entry?) -> Bool { row is some(saved) and saved.report().work is :rain(_) }
