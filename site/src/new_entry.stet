// The dialog in which work is logged.
import editing { Draft }
import widgets/toasts
import ../../share/tags { TagRange }
import ../../share/units { Liters }
import ../../share/work { Load, Note, Reading, Run, Work }
import ../../share/work_time { WorkTime, to_the_minute }
import ../../share/write_off { WriteOffs }
import ../../src/parks { ListedPark }
import ../../src/trucks { ListedTruck }
import ./forms { Field, FormButtons, FormDialog }
import ./lost_replies
import ./work_fields { WorkFields }

// What the person set out to log.
pub type Intent = fill(ListedTruck) | run(ListedTruck) | suggested(Run) | dump(ListedTruck) | rain

fn Intent.title(self) -> Str {
  match self {
    :fill(_) => "Log a tank fill"
    :run(_) | :suggested(_) => "Log a run of trees"
    :dump(_) => "Log dumped water"
    :rain => "Log a rain gauge reading"
  }
}

// A draft's case can only be chosen by giving it a whole value. So each begins with ones, which are
// then replaced or cleared. A fill usually goes to the brim, and a dump usually empties the tank.
fn Intent.fill_in(self, edit done: Draft<Work>) {
  match self {
    :fill(truck) => {
      done.set(:fill(Load { truck_id: truck.id, liters: 1 }))
      suggest(edit done.fill.liters, truck.details.capacity - truck.balance.aboard)
    }
    :run(truck) => {
      done.set(:run(Run {
        truck_id: truck.id,
        tags: TagRange { first: 1, last: 1 },
        liters_each: 1,
      }))

      done.run.tags = Draft<TagRange>.blank()
      editing.enter(edit done.run.liters_each, "")
    }
    :suggested(run) => done.set(:run(run))
    :dump(truck) => {
      done.set(:dump(Load { truck_id: truck.id, liters: 1 }))
      suggest(edit done.dump.liters, min(truck.balance.aboard, truck.details.capacity))
    }
    :rain => {
      done.set(:rain(Reading { park_id: none, depth: 1.0 }))
      editing.enter(edit done.rain.depth, "")
    }
  }
}

fn suggest(edit field: Draft<Liters>, liters: Int) {
  editing.enter(edit field, if liters > 0 { "{liters}" } else { "" })
}

// "This happened earlier" and its time. `held_since` is a time that the form put there by itself.
data TimeFields { is_earlier: Bool = false, time: Moment?, held_since: Moment? = none }

// With no time, the server would date the work by whenever the next press gets through.
fn TimeFields.hold(edit self, pressed_at: Moment) {
  if not @is_earlier {
    self = TimeFields { is_earlier: true, time: pressed_at, held_since: pressed_at }
  }
}

// `sent` is what the form read from its time field, if that's showing.
fn TimeFields.work_time(self, sent: Moment?) -> WorkTime {
  if @is_earlier and @held_since is some(pressed_at) and @time == pressed_at {
    return :held_up(pressed_at)
  }

  if sent is some(at) { :typed(at) } else { :just_now }
}

pub view NewEntry(
  intent: Intent,
  fleet: List<ListedTruck>,
  all_parks: List<ListedPark> = [],
  write_offs: WriteOffs,
  on.close,
) {
  var draft = Draft<Work>.blank().preset((edit done) => intent.fill_in(edit done))
  var form_id = lost_replies.new_press()
  var when = TimeFields { time: to_the_minute(Clock.now()) }

  fn send(done: Work, at: Moment?, note: Note) -> Int {
    pressed_at = to_the_minute(Clock.now())
    await lost_replies.log_once(
      @form_id,
      done,
      @when.work_time(at),
      note,
      () => @when.hold(pressed_at),
    )
  }

  <FormDialog title={intent.title()} on.close={on.close()}>
    <form
      edits={edit @draft}
      key={intent.name}
      on.submit={
        number = await send(form)
        toasts.show("Logged as entry {number}.", kind: :success)
        on.close()
      }
    >
      <WorkFields
        done={edit @draft}
        at={if @when.is_earlier { @when.time } else { none }}
        fleet={fleet}
        all_parks={all_parks}
        write_offs={write_offs}
      />
      <label><input type="checkbox" checked={edit @when.is_earlier}/>"This happened earlier"</label>
      if @when.is_earlier {
        <Field label="When" name="at" type="datetime-local" value={edit @when.time} required/>
      }
      <Field label="Note (optional)" name="note" autocomplete="off"/>
      <FormButtons accept="Log it" on.cancel={on.close()}/>
    </form>
  </FormDialog>
}
