// A supervisor's list of accounts. For the crew the query is refused, and they get the error page.
import avatar { Avatar }
import widgets/toasts
import ../../src/people { Person }
import ../../src/roles { Role }
import ./fields { Field }
import ./layout { Shell }
import ./stale_warning { StayInTouch }

view PeopleScreen() at "/people" in Shell {
  live everyone = await Server.people.list()

  <title>"People"</title>
  <StayInTouch shown={@everyone} ask={() => await Server.people.list()}/>
  <main class="flow">
    <header>
      <hgroup>
        <h1>"People"</h1>
        <p>"The crew record readings and digs. Supervisors also approve digs and manage people."</p>
        <p>
          "Disabling or demoting a supervisor ends any invitations of theirs that haven't been accepted."
        </p>
      </hgroup>
    </header>
    <div class="with-sidebar">
      <ul class="card list people">
        for person in @everyone { <PersonRow person={person}/> }
      </ul>
      <InviteForm/>
    </div>
  </main>
}

view InviteForm() {
  <form
    class="card"
    on.submit={
      await Server.people.invite(form)
      form.reset()
      toasts.show("The invitation is on its way.", kind: :success)
    }
  >
    <h2>"Invite someone"</h2>
    <Field label="Their name" name="name" required autocomplete="off"/>
    <Field label="Their email" name="email" type="email" required autocomplete="off"/>
    <label>
      "Their role"
      <select name="role">
        for role in Role.all key role {
          <option value={role}>{role.name}</option>
        }
      </select>
    </label>
    <p class="muted">"A supervisor can demote or disable any other, including you."</p>
    <button class="primary">"Invite"</button>
  </form>
}

view PersonRow(person: Person) {
  <li tabindex="-1">
    <Avatar name={person.name}/>
    <div>
      {person.name}
      <small>"{person.role.name} · {person.email}"</small>
    </div>
    if person.is_invited { <span class="badge">"Invited"</span> }
    if person.is_disabled { <span class="badge danger">"Disabled"</span> }
    if person.may_change { <PersonButtons person={person}/> }
  </li>
}

view PersonButtons(person: Person) {
  for role in Role.all if role != person.role key role {
    <button
      class="small"
      aria-label="Make {person.email} {role.name}"
      on.click={await Server.people.set_role(person.id, role)}
    >
      "Make {role.name}"
    </button>
  }

  verb = if person.is_disabled { "Enable" } else { "Disable" }

  <button
    class="small"
    aria-label="{verb} {person.email}"
    on.click={await Server.people.set_disabled(person.id, not person.is_disabled)}
  >
    {verb}
  </button>
  if person.is_invited {
    <button
      class="small"
      aria-label="Delete {person.email}"
      on.click={await Server.people.withdraw(person.id)}
    >
      "Delete"
    </button>
  }
}
