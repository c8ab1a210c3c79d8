// The admins' screen, with the accounts and the mine's time zone. For anyone else its queries are
// refused, and they get the error page.
import avatar { Avatar }
import editing { Draft }
import icons { Icon }
import widgets/menus
import widgets/toasts
import ../../share/regions { Region }
import ../../share/roles { Role }
import ../../src/mine
import ../../src/people { Person }
import ./layout { Field, Shell }

view PeopleScreen() at "/people" in Shell {
  live everyone = await Server.people.list()
  live region = await Server.mine.region()

  <title>"Admin"</title>
  <hgroup>
    <h1>"Admin"</h1>
    <p>
      "Planners look after trucks and visits. The software team lists updates and ticks them off."
    </p>
  </hgroup>
  <div class="columns sides">
    <section class="wide">
      <h2>"Accounts"</h2>
      <ul class="list">
        for person in @everyone { <PersonRow person={person}/> }
      </ul>
    </section>
    <section>
      <h2>"Invite someone"</h2>
      <InvitationForm/>
    </section>
  </div>
  <section>
    <h2>"Where the mine is"</h2>
    <RegionForm region={@region}/>
  </section>
}

view RegionForm(region: Region) {
  var draft = Draft.of(region)

  <form
    class="short-form"
    edits={edit @draft}
    key={1}
    on.submit={
      await Server.mine.set_region(form)
      toasts.show("The time zone was saved.", kind: :success)
    }
  >
    <label>
      "Time zone"
      <select value={edit @draft}>
        for choice in Region.all key choice { <option value={choice}>{choice.title}</option> }
      </select>
    </label>
    <p class="muted">"Visits and deadlines are days at the mine, wherever the reader is."</p>
    <button>"Save"</button>
  </form>
}

view InvitationForm() {
  <form
    on.submit={
      await Server.people.invite(form)
      toasts.show("The invitation is on its way.", kind: :success)
      form.reset()
    }
  >
    <Field label="Their name" name="name" required autocomplete="off"/>
    <Field label="Their email" name="email" type="email" required autocomplete="off"/>
    <label>
      "Their role"
      <select name="role">
        for role in Role.all key role {
          <option value={role}>{role.title}</option>
        }
      </select>
    </label>
    <p class="muted">"An admin can demote or disable any other admin, including you."</p>
    <button class="primary">"Invite"</button>
  </form>
}

view PersonRow(person: Person) {
  <li tabindex="-1">
    <Avatar name={person.name}/>
    <div>{person.name} <small>{person.email}</small></div>
    if person.is_invited { <span class="badge">"Invited"</span> }
    if person.is_disabled { <span class="badge danger">"Disabled"</span> }
    if person.may_change { <PersonMenu person={person}/> } else { <span>{person.role.title}</span> }
  </li>
}

view PersonMenu(person: Person) {
  <menus.Menu aria-label="Change {person.email}">
    view label() {
      {person.role.title}
      <Icon name={icons.chevron_down}/>
    }
    for role in Role.all key role {
      <menus.RadioItem
        checked={role == person.role}
        on.click={await Server.people.set_role(person.id, role)}
      >
        {role.title}
      </menus.RadioItem>
    }
    <hr/>
    <menus.MenuItem on.click={await Server.people.set_disabled(person.id, not person.is_disabled)}>
      if person.is_disabled { "Enable account" } else { "Disable account" }
    </menus.MenuItem>
    if person.is_invited {
      <menus.MenuItem on.click={await Server.people.withdraw(person.id)}>
        "Withdraw invitation"
      </menus.MenuItem>
    }
  </menus.Menu>
}
