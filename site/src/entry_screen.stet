// One entry with every version of it, and the forms that correct it.
import calls { Seen }
import editing { Draft }
import locale
import ../../share/write_off { WriteOffs }
import ../../src/log { History, Revision, Version }
import ../../src/parks { ListedPark }
import ../../src/trees
import ../../src/trucks { ListedTruck }
import ./changes
import ./entry_list { ReportLine }
import ./forms { Field, FormButtons, FormDialog }
import ./layout { Shell }
import ./lost_replies
import ./work_fields { WorkFields }

type OpenForm = correcting | striking | restoring

view EntryScreen(number: Int) at "/entries/{number}" in Shell {
  live history = await Server.log.history(number)
  live fleet = await Server.trucks.list()
  live all_parks = await Server.parks.list()
  live write_offs = await Server.trees.write_offs()
  live decision = calls.deciding_on(@history.revision)
  var open: OpenForm? = none

  <title>"Entry {number}"</title>
  <header>
    <hgroup>
      <h1>"Entry {number}"</h1>
      <p>{status_text(@history)}</p>
    </hgroup>
    if @history.restoration_refusal is some(refusal) {
      <p class="alert">{refusal}</p>
    } else if @history.may_correct and @history.entry.is_struck {
      <button on.click={@open = :restoring}>"Restore"</button>
    } else if @history.may_correct {
      <button on.click={@open = :striking}>"Strike out"</button>
      <button class="primary" on.click={@open = :correcting}>"Correct"</button>
    }
  </header>
  <ol class="versions">
    for i, version in @history.versions key i {
      <VersionCard
        version={version}
        counts={i == @history.versions.size - 1 and not @history.entry.is_struck}
      />
    }
  </ol>
  if @open == :correcting {
    <CorrectionForm
      history={@history}
      fleet={@fleet}
      all_parks={@all_parks}
      write_offs={@write_offs}
      on.close={@open = none}
    />
  } else if @open is not none {
    <StrikeForm seen={@decision.seen} is_struck={@open == :striking} on.close={@open = none}/>
  }
}

fn status_text(history: History) -> Str {
  if history.entry.is_struck { return "This entry is struck out, so it counts for nothing." }
  if history.entry.is_corrected {
    "Only the latest version counts."
  } else {
    "This entry stands as it was logged."
  }
}

view VersionCard(version: Version, counts: Bool) {
  <li class="card" class.superseded={not counts}>
    <p class="row">
      <span class="step">
        "{version.step.label} by {version.by} on {locale.date_time(version.made_at)}"
      </span>
      if counts { <span class="badge success end">"Counts"</span> }
    </p>
    if not version.reason.is_blank() { <p class="muted">"Why: {version.reason}"</p> }
    <div class="entry" class.struck={version.step == :struck}>
      <ReportLine says={version.says}>
        "Happened {locale.date_time(version.says.report.at)}"
      </ReportLine>
    </div>
  </li>
}

view CorrectionForm(
  history: History,
  fleet: List<ListedTruck>,
  all_parks: List<ListedPark>,
  write_offs: WriteOffs,
  on.close,
) {
  live number = history.entry.number
  var draft = Draft.of(history.entry.says.report)

  <FormDialog title="Correct entry {@number}" on.close={on.close()}>
    <form
      edits={edit @draft}
      key={@number}
      on.submit={
        await changes.correct(@number, form)
        on.close()
      }
    >
      <WorkFields
        done={edit @draft.work}
        at={@draft.at.value()}
        standing={copy history.entry.says.report}
        fleet={fleet}
        all_parks={all_parks}
        write_offs={write_offs}
      />
      <Field label="When" type="datetime-local" value={edit @draft.at} required/>
      <Field label="Note (optional)" value={edit @draft.note}/>
      <Field label="Why (optional)" name="reason" autocomplete="off"/>
      <FormButtons accept="Save the correction" on.cancel={on.close()}/>
    </form>
  </FormDialog>
}

view StrikeForm(seen: Seen<Revision>, is_struck: Bool, on.close) {
  live verb = if is_struck { "Strike out" } else { "Restore" }
  var form_id = lost_replies.new_press()

  <FormDialog title="{@verb} entry {seen.value.number}?" on.close={on.close()}>
    <form
      on.submit={
        await changes.set_struck(@form_id, seen, is_struck, form)
        on.close()
      }
    >
      <p>
        if is_struck {
          "It will stay in the log, but no longer count."
        } else {
          "It will count again."
        }
      </p>
      <Field label="Why (optional)" name="reason" autocomplete="off"/>
      <FormButtons accept="{@verb} this entry" on.cancel={on.close()}/>
    </form>
  </FormDialog>
}
