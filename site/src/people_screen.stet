// The list of accounts, for the animator and guardians. For anyone else the query is refused, and
// they get the error page.
import widgets/dialog
import ../../src/account
import ../../src/people { Person }
import ../../src/roles { Role }
import ./form_fields { Field }
import ./layout { Shell }
import ./typed { isolated }

view PeopleScreen() at "/people" in Shell {
  live everyone = await Server.people.list()
  live me = await Server.account.me()
  live is_animator = @me.role is :animator

  <title>"People"</title>
  <h1>"People"</h1>
  <ul class="list">
    for person in @everyone { <PersonRow person={person} is_animator={@is_animator}/> }
  </ul>
  <h2>"Invite someone"</h2>
  <form
    class="card"
    on.submit={
      await Server.people.invite(form)
      form.reset()
    }
  >
    <Field label="Their name" name="name" required autocomplete="off"/>
    <Field label="Their email" name="email" type="email" required autocomplete="off"/>
    <label>
      "Their role"
      <select name="role">
        for role in Role.all.filter(it => @is_animator or it is :client) key role {
          <option value={role}>{role.name}</option>
        }
      </select>
    </label>
    if @is_animator {
      <p class="muted">
        "A guardian can read every commission, and invite or disable clients. Another animator can do all that you can, and can demote or disable you."
      </p>
    }
    <button class="primary">"Invite"</button>
  </form>
}

// A slip here would show a stranger every commission, so giving someone a role asks first.
fn is_sure(name: Str, role: Role) -> Bool {
  detail = match role {
    :client => return true
    :guardian => "They'll be able to read every commission and message."
    :animator => "They'll be able to do all that you can, including disabling your account."
  }

  await dialog.confirm(
    "Give {isolated(name)} the {role.name}'s role?",
    detail: detail,
    accept: "Give the role",
  )
}

view PersonRow(person: Person, is_animator: Bool) {
  <li tabindex="-1">
    <div>
      "{isolated(person.name)} ({isolated(person.email)})"
      <small>
        {person.role.name}
        if person.is_invited { ", invited" }
      </small>
    </div>
    if person.may_change {
      for role in Role.all.filter(it => is_animator and it != person.role) key role {
        <button
          aria-label="Make {person.email} {role.name}"
          class="ghost"
          on.click={
            if await is_sure(person.name, role) { await Server.people.set_role(person.id, role) }
          }
        >
          "Make {role.name}"
        </button>
      }
      verb = if person.is_disabled { "Enable" } else { "Disable" }
      <button
        aria-label="{verb} {person.email}"
        on.click={await Server.people.set_disabled(person.id, not person.is_disabled)}
      >
        {verb}
      </button>
      if person.is_invited {
        <button
          aria-label="Delete {person.email}"
          on.click={await Server.people.withdraw(person.id)}
        >
          "Delete"
        </button>
      }
    }
  </li>
}
