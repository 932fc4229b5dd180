// The dialog in which work is logged.
import editing { Draft }
import widgets/toasts
import ../../share/tags { TagRange }
import ../../share/units { Liters }
import ../../share/work { Load, Note, Reading, Run, Work }
import ../../share/work_time { to_the_minute }
import ../../share/write_off { WriteOffs }
import ../../src/logging
import ../../src/parks { ListedPark }
import ../../src/trucks { ListedTruck }
import ./forms { Field, FormButtons, FormDialog }
import ./work_fields { WorkFields }

// What the person set out to log.
pub type Intent = fill(ListedTruck) | run(ListedTruck) | suggested(Run) | dump(ListedTruck) | rain

fn Intent.title(self) -> Str {
  match self {
    :fill(_) => "Log a tank fill"
    :run(_) | :suggested(_) => "Log a run of trees"
    :dump(_) => "Log dumped water"
    :rain => "Log a rain gauge reading"
  }
}

// A draft's case can only be chosen by giving it a whole value. So each begins with ones, which are
// then replaced or cleared. A fill usually goes to the brim, and a dump usually empties the tank.
fn Intent.fill_in(self, edit done: Draft<Work>) {
  match self {
    :fill(truck) => {
      done.set(:fill(Load { truck_id: truck.id, liters: 1 }))
      suggest(edit done.fill.liters, truck.details.capacity - truck.balance.aboard)
    }
    :run(truck) => {
      done.set(:run(Run {
        truck_id: truck.id,
        tags: TagRange { first: 1, last: 1 },
        liters_each: 1,
      }))

      done.run.tags = Draft<TagRange>.blank()
      editing.enter(edit done.run.liters_each, "")
    }
    :suggested(run) => done.set(:run(run))
    :dump(truck) => {
      done.set(:dump(Load { truck_id: truck.id, liters: 1 }))
      suggest(edit done.dump.liters, min(truck.balance.aboard, truck.details.capacity))
    }
    :rain => {
      done.set(:rain(Reading { park_id: none, depth: 1.0 }))
      editing.enter(edit done.rain.depth, "")
    }
  }
}

fn suggest(edit field: Draft<Liters>, liters: Int) {
  editing.enter(edit field, if liters > 0 { "{liters}" } else { "" })
}

pub view NewEntry(
  intent: Intent,
  fleet: List<ListedTruck>,
  all_parks: List<ListedPark> = [],
  write_offs: WriteOffs,
  on.close,
) {
  var draft = Draft<Work>.blank().preset((edit done) => intent.fill_in(edit done))
  var form_id = Random.below(1 << 53)  // This tells it from another form that says the same.
  var may_be_saved = false
  var is_earlier = false
  var earlier_time: Moment? = to_the_minute(Clock.now())
  var held_since: Moment? = none  // the press that couldn't get through

  fn send(done: Work, at: Moment?, note: Note) -> Int {
    pressed_at = to_the_minute(Clock.now())
    kept_at = if @is_earlier and @earlier_time == @held_since { @held_since } else { none }
    typed_at = if kept_at is none { at } else { none }
    await Server.logging.add(done, typed_at, note, @form_id, kept_at) catch error {
      // After a call that may have been saved, Stet holds the next press back, unless it's sure
      // that it's the same call. The server can say what became of this form.
      if error.kind is :invalid and @may_be_saved {
        return (await Server.logging.saved_as(done, typed_at, note, @form_id)) else fail error
      }

      if error.kind is :uncertain { @may_be_saved = true }

      // With no time, the server would date the work by whenever the next press gets through.
      if error.kind is :unreachable | :uncertain | :signed_out | :failed and not @is_earlier {
        (@is_earlier, @earlier_time, @held_since) = (true, pressed_at, pressed_at)
      }

      fail error
    }
  }

  <FormDialog title={intent.title()} on.close={on.close()}>
    <form
      edits={edit @draft}
      key={intent.name}
      on.submit={
        number = await send(form)
        toasts.show("Logged as entry {number}.", kind: :success)
        on.close()
      }
    >
      <WorkFields
        done={edit @draft}
        at={if @is_earlier { @earlier_time } else { none }}
        fleet={fleet}
        all_parks={all_parks}
        write_offs={write_offs}
      />
      <label><input type="checkbox" checked={edit @is_earlier}/>"This happened earlier"</label>
      if @is_earlier {
        <Field label="When" name="at" type="datetime-local" value={edit @earlier_time} required/>
      }
      <Field label="Note (optional)" name="note" autocomplete="off"/>
      <FormButtons accept="Log it" on.cancel={on.close()}/>
    </form>
  </FormDialog>
}
