// The thirst rule in words, and the form in which a supervisor adjusts it.
import editing { Draft }
import widgets/toasts
import ../../share/thirst_rule { ThirstRule }
import ../../share/units { liters_text }
import ../../src/account
import ../../src/rule
import ./changes
import ./forms { Field }
import ./layout { Shell }

view RuleScreen() at "/rule" in Shell {
  live current = await Server.rule.current()
  live is_supervisor = await Server.account.is_supervisor()

  <title>"Thirst rule"</title>
  <h1>"How thirst is worked out"</h1>
  <div class="columns">
    <RuleInWords current={@current}/>
    if @is_supervisor { <RuleForm current={@current}/> }
  </div>
}

view RuleInWords(current: ThirstRule) {
  <dl class="rule">
    <dt>"Need builds daily"</dt>
    <dd>
      "At each midnight ({current.time_zone}), a small tree needs {liters_text(current.small)} more, a medium one {liters_text(current.medium)} and a large one {liters_text(current.large)}."
    </dd>
    <dt>"Water and rain ease it"</dt>
    <dd>
      "Each liter poured takes one off, and {current.rain_for_a_day} mm of rain takes off a day's worth. What a tree doesn't need drains away."
    </dd>
    <dt>"A park's own gauge comes first"</dt>
    <dd>
      "On a day when a park has a reading of its own, those for every park don't count there."
    </dd>
    <dt>"Thirsty, then parched"</dt>
    <dd>
      "A tree is thirsty once it's {current.thirsty_after.with_noun("day", "days")} behind. At {current.parched_after} it's parched, and its need stops growing."
    </dd>
    <dt>"The shortfall"</dt>
    <dd>
      "That's all that the thirsty and parched trees need, in tankloads of {liters_text(current.tankload)}, rounded up to a tenth."
    </dd>
  </dl>
}

view RuleForm(current: ThirstRule) {
  var draft = Draft.of(current)

  <form
    class="card"
    edits={edit @draft}
    key={1}
    on.submit={
      await changes.update_rule(form)
      toasts.show("The rule is saved.", kind: :success)
    }
  >
    <h2>"Adjust the rule"</h2>
    <div class="fields">
      <Field label="Small, L a day" inputmode="numeric" value={edit @draft.small} required/>
      <Field label="Medium, L a day" inputmode="numeric" value={edit @draft.medium} required/>
      <Field label="Large, L a day" inputmode="numeric" value={edit @draft.large} required/>
    </div>
    <div class="fields">
      <Field
        label="Days until thirsty"
        inputmode="numeric"
        value={edit @draft.thirsty_after}
        required
      />
      <Field
        label="Days until parched"
        inputmode="numeric"
        value={edit @draft.parched_after}
        required
      />
    </div>
    <div class="fields">
      <Field
        label="A day's rain, in mm"
        inputmode="decimal"
        value={edit @draft.rain_for_a_day}
        required
      />
      <Field
        label="A tankload, in liters"
        inputmode="numeric"
        value={edit @draft.tankload}
        required
      />
    </div>
    <Field label="Time zone" value={edit @draft.time_zone} required/>
    <p class="muted">
      "The whole season is worked out again by the new rule. The log doesn't change."
    </p>
    <button class="primary">"Save the rule"</button>
  </form>
}
