// What a supervisor is told until the log is set up.
import locale
import widgets/dialog
import ../../src/rule
import ./changes

pub view GettingStarted(may_load_sample: Bool) {
  <div class="card stack">
    <h2>"Set up your log"</h2>
    <ol>
      <li><a href="/trucks">"Add your trucks"</a>", with the size of each tank."</li>
      <li><a href="/parks">"Add your parks"</a>", and the tags of their young trees."</li>
      <li><a href="/people">"Invite your crews"</a>"."</li>
    </ol>
    if may_load_sample {
      <p class="row">
        "Just looking around?"
        <button on.click={await load_sample()}>"Load a sample town"</button>
      </p>
    }
  </div>
}

fn load_sample() {
  detail = "It has six parks, three trucks and some days of entries. Entries can't be erased, so don't load it into a log that you mean to keep."
  if await dialog.confirm("Load a sample town?", detail, accept: "Load it") {
    await changes.load_sample(locale.zone_name() else "UTC")
  }
}

// A new log is on UTC, where midnight may be the middle of the crews' day.
pub view TimeZoneHint() {
  live current = Server.rule.current()

  if @current?.time_zone == "UTC"
      and locale.zone_name() is some(here)
      and not here.ends_with("UTC") {
    <p class="alert warning row">
      "The trees' days turn at midnight UTC."
      <button class="small" on.click={await changes.set_time_zone(here)}>"Use {here} time"</button>
    </p>
  }
}
