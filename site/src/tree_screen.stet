// One tree: what it needs, how that has built up, and the entries that reached it.
import locale
import ../../share/tags { Tag }
import ../../share/units { liters_text }
import ../../src/account
import ../../src/log
import ../../src/survey { Condition }
import ../../src/trees { TreeStory }
import ./changes
import ./entry_list { EntryList }
import ./layout { Shell }
import ./levels { Dot, Legend }

view TreeScreen(tag: Tag, edit page: Int = 1) at "/trees/{tag}" in Shell {
  live story = await Server.trees.story(tag)
  live shown = await Server.log.page(:tree(tag), @page)
  live is_supervisor = await Server.account.is_supervisor()

  <title>"Tree {tag}"</title>
  <header>
    <hgroup>
      <h1>"Tree {tag}, {@story.stock.species}"</h1>
      <p>
        "A {@story.stock.size.name} tree, planted in "
        <a href="/parks/{@story.park_id}">{@story.park}</a>
        " on {locale.date(@story.stock.planted_on)}"
      </p>
    </hgroup>
    if @is_supervisor and @story.is_written_off {
      <button on.click={await changes.set_written_off(tag, false)}>"It's alive after all"</button>
    } else if @is_supervisor {
      <button on.click={await changes.set_written_off(tag, true)}>"Write off as dead"</button>
    }
  </header>
  if @story.is_written_off {
    <p class="alert">"This tree has been written off, so it's left out of the summary."</p>
  } else {
    <Figures condition={@story.condition}/>
    <section>
      <header><h2>"Liters needed, day by day"</h2><Legend/></header>
      <NeedChart story={@story}/>
    </section>
  }
  <section>
    <h2>"Water and rain"</h2>
    <EntryList shown={@shown} on.page={@page = value}/>
  </section>
}

view Figures(condition: Condition) {
  <dl class="stats">
    <div><dt>"Today"</dt><dd><Dot level={condition.level}/>{condition.level.label}</dd></div>
    <div><dt>"Needs"</dt><dd>{liters_text(condition.need)}</dd></div>
    <div><dt>"Days behind"</dt><dd>"{condition.days_behind}"</dd></div>
    <div>
      <dt>"Last watered"</dt>
      <dd>{condition.last_watered.map(day => locale.date(day, :month_and_day)) else "Never"}</dd>
    </div>
  </dl>
}

view NeedChart(story: TreeStory) {
  <ol class="chart">
    for day in story.days {
      <li class="{day.level.name}" aria-label="{locale.date(day.date)}: {liters_text(day.need)}">
        <span class="figure">"{day.need}"</span>
        <div style.height="{day.need * 120 / story.greatest_need}px"></div>
        <span class="muted">"{day.date.day}"</span>
      </li>
    }
  </ol>
}
