// The beekeeper's list of accounts. For anyone else the query is refused.
import widgets/dialog
import ../../src/people { Person }
import ../../src/roles { Role }
import ./forms { Field }
import ./layout { Shell }

view PeopleScreen() at "/people" in Shell {
  live everyone = await Server.people.list()

  <title>"People"</title>
  <h1>"People"</h1>
  <div class="columns">
    <ul class="list wide">
      for person in @everyone { <PersonRow person={person}/> }
    </ul>
    <InviteForm/>
  </div>
}

const beekeeper_powers = "Another beekeeper can clear hives, and can demote or disable you."

view InviteForm() {
  <form
    class="card"
    on.submit={
      await Server.people.invite(form)
      form.reset()
    }
  >
    <h2>"Invite someone"</h2>
    <Field label="Their name" name="name" required autocomplete="off"/>
    <Field label="Their email" name="email" type="email" required autocomplete="off"/>
    <label>
      "Their role"
      <select name="role">
        for role in Role.all key role {
          <option value={role}>{role.name}</option>
        }
      </select>
    </label>
    <p class="muted">{beekeeper_powers}</p>
    <button class="primary">"Invite"</button>
  </form>
}

view PersonRow(person: Person) {
  fn give_role(role: Role) {
    question = "Make {person.name} a beekeeper?"
    if role is :crew or await dialog.confirm(question, detail: beekeeper_powers, accept: "Yes") {
      await Server.people.set_role(person.id, role)
    }
  }

  <li tabindex="-1">
    <div>
      "{person.name} ({person.email})"
      <small>
        {person.role.name}
        if person.is_invited { ", invited" }
      </small>
    </div>
    if person.may_change {
      for role in Role.all.filter(it => it != person.role) key role {
        <button aria-label="Make {person.email} {role.name}" on.click={await give_role(role)}>
          "Make {role.name}"
        </button>
      }
      verb = if person.is_disabled { "Enable" } else { "Disable" }
      <button
        aria-label="{verb} {person.email}"
        on.click={await Server.people.set_disabled(person.id, not person.is_disabled)}
      >
        {verb}
      </button>
      if person.is_invited {
        <button
          aria-label="Delete {person.email}"
          on.click={await Server.people.withdraw(person.id)}
        >
          "Delete"
        </button>
      }
    }
  </li>
}
