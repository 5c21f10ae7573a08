// The controllers' list of people. For anyone else the query is refused, and they get the error
// page.
import avatar { Avatar }
import icons { Icon }
import widgets/menus { Menu, MenuItem }
import ../../src/account
import ../../src/people { Person }
import ../../src/roles { Role }
import ./layout { Field, Shell }

table duties(role: Role) -> Str {
  :accountant => "Prepares the accounts that are assigned to them, and sees no others."
  :auditor    => "Sees every account, and changes nothing."
  :controller => "Sets up accounts, and reviews the sheets that they didn't prepare."
  :admin      => "Is a controller who also gives roles, and can demote or disable any other admin."
}

view PeopleScreen() at "/people" in Shell {
  live everyone = await Server.people.list()
  live me = await Server.account.me()
  live is_admin = @me.role is :admin

  <title>"People"</title>
  <header><hgroup><h1>"People"</h1><p>"Nobody can join without an invitation."</p></hgroup></header>
  <div class="columns">
    <section class="wide people">
      <h2>"The team"</h2>
      <ul class="list">
        for person in @everyone { <PersonRow person={person} is_admin={@is_admin}/> }
      </ul>
    </section>
    <section>
      <h2>"Invite someone"</h2>
      <InvitationForm is_admin={@is_admin}/>
    </section>
  </div>
}

view InvitationForm(is_admin: Bool) {
  var role = Role.accountant

  <form
    on.submit={
      await Server.people.invite(form)
      form.reset()
      @role = :accountant
    }
  >
    <Field label="Their name" name="name" required autocomplete="off"/>
    <Field label="Their email" name="email" type="email" required autocomplete="off"/>
    <div>
      <label>
        "Their role"
        <select name="role" value={edit @role}>
          for choice in Role.all.filter(it => is_admin or it is :accountant) key choice {
            <option value={choice}>{choice.name}</option>
          }
        </select>
      </label>
      <small class="hint">{duties(@role)}</small>
    </div>
    <button class="primary">"Invite"</button>
  </form>
}

view PersonRow(person: Person, is_admin: Bool) {
  <li tabindex="-1">
    <Avatar name={person.name}/>
    <div>{person.name} <small>{person.email}</small></div>
    if person.is_invited { <span class="badge warning">"Invited"</span> }
    if person.is_disabled { <span class="badge danger">"Disabled"</span> }
    <span class="badge role">{person.role.name}</span>
    <Menu class="ghost icon" aria-label="Change {person.email}" disabled={not person.may_change}>
      view label() { <Icon name={icons.ellipsis}/> }
      for role in Role.all.filter(it => is_admin and it != person.role) key role {
        <MenuItem on.click={await Server.people.set_role(person.id, role)}>
          "Make {role.name}"
        </MenuItem>
      }
      <MenuItem on.click={await Server.people.set_disabled(person.id, not person.is_disabled)}>
        if person.is_disabled { "Enable" } else { "Disable" }
      </MenuItem>
      if person.is_invited {
        <MenuItem on.click={await Server.people.withdraw(person.id)}>
          "Withdraw the invitation"
        </MenuItem>
      }
    </Menu>
  </li>
}
