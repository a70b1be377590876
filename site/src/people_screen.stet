// The commander's list of accounts. For a keeper the query is refused, and they get the error page.
import avatar { Avatar }
import editing { Draft }
import icons { Icon }
import messages
import widgets/dialog { Dialog }
import widgets/menus { Menu, MenuItem }
import ../../src/people { Person }
import ../../src/roles { Role }
import ./layout { Column, Field }

table Say                             | text: Literal? {
  people                              | `People`
  keeper                              | `Keeper`
  commander                           | `Commander`
  invited                             | `Invited`
  disabled                            | `Disabled`
  invite_heading                      | `Invite someone`
  their_name                          | `Their name`
  their_email                         | `Their email`
  their_role                          | `Their role`
  warning                             | `A commander can demote or disable any other, including you.`
  invite                              | `Invite`
  change(email: Text)                 | `Change {email}`
  rename                              | `Change the name`
  new_name                            | `New name`
  save                                | `Save`
  cancel                              | `Cancel`
  make_keeper                         | `Make a keeper`
  make_commander                      | `Make a commander`
  enable                              | `Enable`
  disable                             | `Disable, and take away their binders`
  withdraw                            | `Withdraw the invitation`
  keeper_question(name: Text)         | `Make {name} a keeper?`
  disable_question(name: Text)        | `Disable {name}?`
  withdraws(count: Int, people: Text) | `{count, plural, one {This withdraws an invitation that they sent} other {This withdraws # invitations that they sent}}: {people}.`
  go_on                               | `Withdraw and go on`
}

Say is translated

table role_name(role: Role) -> Say {
  :keeper    => :keeper
  :commander => :commander
}

view PeopleScreen() at "/people" in Column {
  live everyone = await Server.people.list()

  <title>{say(:people)}</title>
  <h1>{say(:people)}</h1>
  <div class="columns">
    <ul class="list wide">
      for person in @everyone { <PersonRow person={person} everyone={@everyone}/> }
    </ul>
    <InvitationForm/>
  </div>
}

view InvitationForm() {
  <form
    class="card"
    on.submit={
      await Server.people.invite(form)
      form.reset()
    }
  >
    <h2>{say(:invite_heading)}</h2>
    <Field label={say(:their_name)} name="name" required autocomplete="off"/>
    <Field label={say(:their_email)} name="email" type="email" required autocomplete="off"/>
    <label>
      {say(:their_role)}
      <select name="role">
        for role in Role.all { <option value={role}>{say(role_name(role))}</option> }
      </select>
    </label>
    <p class="muted">{say(:warning)}</p>
    <button class="primary">{say(:invite)}</button>
  </form>
}

view PersonRow(person: Person, everyone: List<Person>) {
  <li tabindex="-1">
    <Avatar name={person.name}/>
    <div>{person.name}<small>{person.email}</small></div>
    if person.is_invited { <span class="badge warning">{say(:invited)}</span> }
    if person.is_disabled { <span class="badge danger">{say(:disabled)}</span> }
    <span class="badge" class.primary={person.role is :commander}>
      {say(role_name(person.role))}
    </span>
    <PersonMenu person={person} everyone={everyone}/>
  </li>
}

view PersonMenu(person: Person, everyone: List<Person>) {
  var is_renaming = false

  // Shows the invitations that would go with their command, and gives those ids if that's agreed.
  fn agree_to_withdraw(question: Str) -> List<Text>? {
    invited = everyone.filter(it => it.inviter_id == person.id)
    detail = say(:withdraws(invited.size, invited.map(it => "{it.name} ({it.email})").join(", ")))
    if not invited.is_empty()
        and not await dialog.confirm(
          question,
          detail: detail,
          accept: say(:go_on),
          is_destructive: true,
        ) {
      return none
    }

    invited.map(it => copy it.id)
  }

  fn make_keeper() {
    withdrawing = (await agree_to_withdraw(say(:keeper_question(person.name)))) else return
    await Server.people.set_role(person.id, :keeper, withdrawing: withdrawing)
  }

  fn disable() {
    withdrawing = (await agree_to_withdraw(say(:disable_question(person.name)))) else return
    await Server.people.set_disabled(person.id, true, withdrawing: withdrawing)
  }

  <Menu class="ghost icon" aria-label={say(:change(person.email))}>
    view label() { <Icon name={icons.ellipsis}/> }
    <MenuItem on.click={@is_renaming = true}>{say(:rename)}</MenuItem>
    if person.may_change {
      if person.role is :keeper {
        <MenuItem on.click={await Server.people.set_role(person.id, :commander)}>
          {say(:make_commander)}
        </MenuItem>
      } else {
        <MenuItem on.click={await make_keeper()}>{say(:make_keeper)}</MenuItem>
      }
      if person.is_disabled {
        <MenuItem on.click={await Server.people.set_disabled(person.id, false)}>
          {say(:enable)}
        </MenuItem>
      } else {
        <MenuItem on.click={await disable()}>{say(:disable)}</MenuItem>
      }
    }
    if person.is_invited {
      <MenuItem on.click={await Server.people.withdraw(person.id)}>{say(:withdraw)}</MenuItem>
    }
  </Menu>
  if @is_renaming {
    <RenameDialog person={person} on.close={@is_renaming = false}/>
  }
}

view RenameDialog(person: Person, on.close) {
  var typed = Draft.of(person.name)

  <Dialog aria-label={say(:rename)} on.close={on.close()}>
    <form
      edits={edit @typed}
      key={person.id}
      on.submit={
        await Server.people.rename(person.id, form)
        on.close()
      }
    >
      <hgroup><h2>{say(:rename)}</h2><p>{person.email}</p></hgroup>
      <Field label={say(:new_name)} value={edit @typed} required autocomplete="off"/>
      <footer>
        <button type="button" on.click={on.close()}>{say(:cancel)}</button>
        <button class="primary">{say(:save)}</button>
      </footer>
    </form>
  </Dialog>
}
