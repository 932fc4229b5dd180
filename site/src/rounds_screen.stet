// Every truck's round. A supervisor plans the day here.
import widgets/toasts
import ../../src/account
import ../../src/plan { Plan }
import ../../src/rounds { Round }
import ./changes
import ./forms { Field, FormButtons, FormDialog }
import ./layout { Shell }
import ./stop_cards { StopCard }

view RoundsScreen() at "/rounds" in Shell {
  live board = await Server.rounds.board()
  live is_supervisor = await Server.account.is_supervisor()

  <title>"Rounds"</title>
  <header>
    <hgroup>
      <h1>"Rounds"</h1>
      <p>
        "The shortfall is {@board.summary.shortfall.tankloads} tankloads, with {@board.untaken_loads} in no stop."
      </p>
    </hgroup>
  </header>
  if @board.rounds.is_empty() {
    <p class="empty">"There are no trucks yet."</p>
  } else if @is_supervisor {
    <Planner fleet={@board.rounds}/>
  }
  <div class="cards rounds">
    for round in @board.rounds { <TruckRound round={round}/> }
  </div>
}

view TruckRound(round: Round) {
  <section class="stack">
    <h2><a href="/next?truck={round.truck_id}">{round.truck}</a></h2>
    if round.stops.is_empty() {
      <p class="muted">"No stops yet."</p>
    } else {
      <ol class="round">
        for i, stop in round.stops {
          <StopCard stop={stop} name="{round.truck}'s stop {i + 1}">
            if not stop.runs.is_empty() {
              <p><strong>{stop_cards.tags_text(stop.runs)}</strong></p>
            }
          </StopCard>
        }
      </ol>
    }
  </section>
}

view Planner(fleet: List<Round>) {
  // This isn't live, since what's saved has to be the plan that was read.
  var shown: Plan? = none

  <form class="card planner" on.submit={@shown = await Server.plan.preview(form)}>
    <h2>"Plan the day"</h2>
    <p class="muted">
      "Give each truck up to 10 stops to add. They take turns at the best stop for a full tank from the yard."
    </p>
    <div class="quotas">
      for i, round in fleet {
        <input type="hidden" name="quotas[{i}].truck_id" value={round.truck_id}/>
        <Field
          label="Stops for {round.truck}"
          name="quotas[{i}].stops"
          inputmode="numeric"
          value="0"
          required
        />
      }
    </div>
    <footer><button class="primary">"Show the plan"</button></footer>
  </form>
  if @shown is some(shown) {
    <PlanDialog shown={shown} fleet={fleet} on.close={@shown = none}/>
  }
}

view PlanDialog(shown: Plan, fleet: List<Round>, on.close) {
  <FormDialog title="The plan" on.close={on.close()}>
    <form
      class="plan"
      on.submit={
        await changes.save_plan(shown.stops.map(it => stop_cards.proposal(it.truck_id, it.offer)))
        toasts.show("Added {shown.stops.size.with_noun("stop", "stops")}.", kind: :success)
        on.close()
      }
    >
      for round in fleet {
        planned = shown.stops.filter(it => it.truck_id == round.truck_id)
        if planned.is_empty() { continue }
        <div>
          <h3>{round.truck}</h3>
          <ol>
            for i, stop in planned key i {
              <li>
                <strong>"{stop.offer.name} {stop_cards.tags_text(stop.offer.runs)}"</strong>
                <div class="muted">{stop_cards.water_text(stop.offer.runs)}</div>
              </li>
            }
          </ol>
        </div>
      }
      if shown.stops.is_empty() { <p class="empty">"This plan adds no stops."</p> }
      <p>"It leaves {shown.untaken_loads} tankloads untaken."</p>
      if shown.stops.is_empty() {
        <footer><button type="button" on.click={on.close()}>"Close"</button></footer>
      } else {
        <FormButtons accept="Save the plan" on.cancel={on.close()}/>
      }
    </form>
  </FormDialog>
}
