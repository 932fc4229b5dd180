// The dialogs in which a supervisor adds a park and edits one.
import editing { Draft }
import router
import ../../src/parks { ListedPark, ParkDetails }
import ./changes
import ./forms { Field, FormButtons, FormDialog }

pub view NewPark(on.close) {
  var draft = Draft<ParkDetails>.blank()

  <FormDialog title="New park" on.close={on.close()}>
    <form
      edits={edit @draft}
      key={1}
      on.submit={
        if await changes.add_park(form) is some(id) {
          router.push("/parks/{id}")
        } else {
          on.close()
        }
      }
    >
      <ParkFields park={edit @draft}/>
      <FormButtons accept="Add" on.cancel={on.close()}/>
    </form>
  </FormDialog>
}

pub view ParkEditor(park: ListedPark, on.close) {
  var draft = Draft.of(park.details)

  <FormDialog title="Edit this park" on.close={on.close()}>
    <form
      edits={edit @draft}
      key={park.id}
      on.submit={
        await changes.update_park(park.id, form)
        on.close()
      }
    >
      <ParkFields park={edit @draft}/>
      <FormButtons accept="Save" on.cancel={on.close()}/>
    </form>
  </FormDialog>
}

view ParkFields(edit park: Draft<ParkDetails>) {
  <Field label="Name" value={edit @park.name} required autofocus/>
  <div class="fields">
    <Field label="Km east of the yard" value={edit @park.position.east} required/>
    <Field label="Km north of the yard" value={edit @park.position.north} required/>
  </div>
  <p class="muted">
    "Use a minus sign for west or south. A rough figure is enough to tell drivers what's nearby."
  </p>
}
