// The head cook's list of accounts. For anyone else the query is refused, and they get the error
// page.
import avatar { Avatar }
import ../../src/people { Person }
import ../../src/roles { Role }
import ./layout { Field, Shell }

view PeopleScreen() at "/people" in Shell {
  live everyone = await Server.people.list()

  <title>"Cooks"</title>
  <main class="flow">
    <h1>"Cooks"</h1>
    <div class="columns">
      <ul class="list wide">
        for person in @everyone { <PersonRow person={person}/> }
      </ul>
      <InvitationForm/>
    </div>
  </main>
}

view InvitationForm() {
  <form
    class="card"
    on.submit={
      await Server.people.invite(form)
      form.reset()
    }
  >
    <h2>"Invite someone"</h2>
    <Field label="Their name" name="name" required autocomplete="off"/>
    <Field label="Their email" name="email" type="email" required autocomplete="off"/>
    <label>
      "Their role"
      <select name="role">
        <option value={Role.cook}>"Cook"</option>
        <option value={Role.head_cook}>"Head cook"</option>
      </select>
    </label>
    <p class="muted">"A head cook can demote or disable any other, including you."</p>
    <button class="primary">"Invite"</button>
  </form>
}

view PersonRow(person: Person) {
  <li tabindex="-1">
    <Avatar name={person.name}/>
    <div>{person.name} <small>{person.email}</small></div>
    if person.role is :head_cook { <span class="badge primary">"Head cook"</span> }
    if person.is_invited { <span class="badge">"Invited"</span> }
    if person.is_disabled { <span class="badge danger">"Disabled"</span> }
    if person.may_change {
      <span class="row buttons"><PersonButtons person={person}/></span>
    }
  </li>
}

view PersonButtons(person: Person) {
  live other_role = if person.role is :cook { Role.head_cook } else { Role.cook }
  live title = if @other_role is :cook { "a cook" } else { "a head cook" }
  live verb = if person.is_disabled { "Enable" } else { "Disable" }

  <button
    class="small"
    aria-label="Make {person.email} {@title}"
    on.click={await Server.people.set_role(person.id, @other_role)}
  >
    "Make {@title}"
  </button>
  <button
    class="small"
    aria-label="{@verb} {person.email}"
    on.click={await Server.people.set_disabled(person.id, not person.is_disabled)}
  >
    {@verb}
  </button>
  if person.is_invited {
    <button
      class="small"
      aria-label="Delete {person.email}"
      on.click={await Server.people.withdraw(person.id)}
    >
      "Delete"
    </button>
  }
}
