// The supervisors' list of accounts. Anyone else is refused the query, and gets the error page.
import ../../src/people { Person }
import ../../src/roles { Role }
import ./changes
import ./forms { Field }
import ./layout { Shell }

view PeopleScreen() at "/people" in Shell {
  live everyone = await Server.people.list()

  <title>"People"</title>
  <h1>"People"</h1>
  <ul class="list people">
    for person in @everyone { <PersonRow person={person}/> }
  </ul>
  <h2>"Invite someone"</h2>
  <form
    class="card"
    on.submit={
      await changes.invite(form)
      form.reset()
    }
  >
    <Field label="Their name" name="name" required autocomplete="off"/>
    <Field label="Their email" name="email" type="email" required autocomplete="off"/>
    <label>
      "Their role"
      <select name="role">
        for role in Role.all key role {
          <option value={role}>{role.name}</option>
        }
      </select>
    </label>
    <p class="muted">
      "A supervisor can demote or disable any other supervisor, including you. That ends the invitations they've sent, unless those have been accepted."
    </p>
    <button class="primary">"Invite"</button>
  </form>
}

view PersonRow(person: Person) {
  <li tabindex="-1">
    <div>
      "{person.name} ({person.email})"
      <small>
        {person.role.name}
        if person.is_invited { ", invited" }
      </small>
      if person.may_change and not person.has_invited.is_empty() {
        <div class="warning">
          "Disabling them or making them crew ends their invitations to {person.has_invited.join(", ")}."
        </div>
      }
    </div>
    if person.may_change {
      for role in Role.all.filter(it => it != person.role) key role {
        <button
          aria-label="Make {person.email} {role.name}"
          on.click={await changes.set_role(person.id, role)}
        >
          "Make {role.name}"
        </button>
      }
      verb = if person.is_disabled { "Enable" } else { "Disable" }
      <button
        aria-label="{verb} {person.email}"
        on.click={await changes.set_disabled(person.id, not person.is_disabled)}
      >
        {verb}
      </button>
      if person.is_invited {
        <button
          aria-label="Delete {person.email}"
          on.click={await changes.withdraw_invitation(person.id)}
        >
          "Delete"
        </button>
      }
    }
  </li>
}
