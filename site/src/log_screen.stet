// The first screen, which has the trucks, the log, and the summary beside it.
import icons { Icon }
import locale
import ../../src/account
import ../../src/log { Filter }
import ../../src/parks
import ../../src/rounds
import ../../src/trees
import ../../src/trucks
import ./entry_list { EntryList }
import ./getting_started { GettingStarted, TimeZoneHint }
import ./layout { Shell }
import ./new_entry { Intent, NewEntry }
import ./summary_table { SummaryTable }
import ./truck_card { TruckCard }

// `show` is "", "mine", "rain" or a truck's id.
view LogScreen(edit show: Text = "", edit page: Int = 1) at "/" in Shell {
  live shown = await Server.log.page(filter_named(@show), @page)
  live board = await Server.rounds.board()
  live overall = @board.summary
  live fleet = await Server.trucks.list()
  live all_parks = await Server.parks.list()
  live write_offs = await Server.trees.write_offs()
  live is_supervisor = await Server.account.is_supervisor()
  var intent: Intent? = none

  <title>"Watering Log"</title>
  <header>
    <h1>
      "{locale.date(@overall.today, :weekday)}, {locale.date(@overall.today, :month_and_day)}"
    </h1>
    if @is_supervisor {
      <button class="primary" on.click={@intent = :rain}>
        <Icon name={icons.cloud_rain}/>"Log rain"
      </button>
    }
  </header>
  if @is_supervisor { <TimeZoneHint/> }
  if @fleet.is_empty() or @overall.parks.all(park => park.tree_count == 0) {
    if @is_supervisor {
      <GettingStarted
        may_load_sample={
          @fleet.is_empty() and @overall.parks.is_empty() and @shown.entries.is_empty()
        }
      />
    } else {
      <p class="alert">"Your supervisor hasn't finished setting up the trucks and trees."</p>
    }
  }
  <div class="cards fleet">
    for truck in @fleet {
      <TruckCard
        truck={truck}
        round={@board.rounds.first_where(it => it.truck_id == truck.id)}
        on.log={@intent = value}
      />
    }
  </div>
  if @intent is some(intent) {
    <NewEntry
      intent={intent}
      fleet={@fleet}
      all_parks={@all_parks}
      write_offs={@write_offs}
      on.close={@intent = none}
    />
  }
  <div class="log-and-summary">
    <SummaryTable board={@board}/>
    <section class="log">
      <header>
        <h2>"Log"</h2>
        <select aria-label="Show" value={edit @show} on.change={@page = 1}>
          <option value="">"Everything"</option>
          <option value="mine">"My entries"</option>
          <option value="rain">"Rain"</option>
          for truck in @fleet { <option value={truck.id}>{truck.details.name}</option> }
        </select>
      </header>
      <EntryList shown={@shown} on.page={@page = value}/>
    </section>
  </div>
}

fn filter_named(show: Str) -> Filter {
  match show {
    "" => :everything
    "mine" => :mine
    "rain" => :rain
    else => :truck(show)
  }
}
