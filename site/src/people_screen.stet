// The admin's list of accounts. For anyone else the query is refused, and they get the error page.
import extra/data_table { DataTable }
import widgets/dialog
import ../../share/role { Role }
import ../../src/people { Person }
import ./layout { Field, Shell }

view PeopleScreen() at "/people" in Shell {
  live everyone = await Server.people.list()
  live columns = [
    data_table.column("name", "Name", also_shows: ["email"]),
    data_table.column("role", "Role"),
    data_table.column("supervisor", "Supervisor"),
    data_table.column("buttons", "Account", has_data: false),
  ]
  live table = data_table.table(@everyone, person => person.id, @columns, default_sort: "role")
  var editing_id: Text? = none

  <title>"People"</title>
  <main class="flow">
    <h1>"People"</h1>
    <DataTable table={@table} label="People">
      view cell(person, field) {
        match field {
          "name" => <div>{person.name} <small class="detail">{person.email}</small></div>
          "role" => <RoleCell person={person}/>
          "supervisor" => <SupervisorCell person={person}/>
          else => <AccountButtons person={person} on.assign={@editing_id = person.id}/>
        }
      }
    </DataTable>
    <section><h2>"Invite someone"</h2><InviteForm/></section>
  </main>
  if @everyone.first_where(it => it.id == @editing_id) is some(person) {
    <RoleDialog key={person.id} person={person} everyone={@everyone} on.close={@editing_id = none}/>
  }
}

view RoleCell(person: Person) {
  <span class="badge" class.warning={person.role is :newcomer}>{person.role.title}</span>
  if person.is_invited { <small class="muted">" invited"</small> }
  if person.is_disabled { <small class="muted">" disabled"</small> }
}

view SupervisorCell(person: Person) {
  if person.role is :technician and person.supervisor_id is none {
    <span class="badge warning">"Needs a supervisor"</span>
  } else {
    {person.supervisor}
  }
}

view AccountButtons(person: Person, on.assign) {
  if not person.may_change { return }

  verb = if person.is_disabled { "Enable" } else { "Disable" }

  <div class="row">
    <button class="small" aria-label="Set the role of {person.email}" on.click={on.assign()}>
      "Set role"
    </button>
    <button
      class="small ghost"
      aria-label="{verb} {person.email}"
      on.click={await Server.people.set_disabled(person.id, not person.is_disabled)}
    >
      {verb}
    </button>
    if person.is_invited {
      <button
        class="small ghost"
        aria-label="Delete {person.email}"
        on.click={await Server.people.withdraw(person.id)}
      >
        "Delete"
      </button>
    }
  </div>
}

view RoleDialog(person: Person, everyone: List<Person>, on.close) {
  var role = person.role
  var supervisor_id: Text = person.supervisor_id else ""
  live chosen_id: Text? = if @role is :technician and @supervisor_id != "" {
    @supervisor_id
  } else {
    none
  }

  <dialog.Dialog aria-label="Set a role" on.close={on.close()}>
    <form
      on.submit={
        await Server.people.assign(person.id, @role, @chosen_id)
        on.close()
      }
    >
      <h2>{person.name}</h2>
      <label>
        "Works as"
        <select value={edit @role}>
          for choice in Role.all { <option value={choice.name}>{choice.title}</option> }
        </select>
      </label>
      if @role is :technician {
        <label>
          "Supervised by"
          <select value={edit @supervisor_id}>
            <option value="">"Nobody yet"</option>
            for other in everyone if other.role is :supervisor and not other.is_disabled {
              <option value={other.id}>{other.name}</option>
            }
          </select>
        </label>
      }
      <footer>
        <button type="button" on.click={on.close()}>"Cancel"</button>
        <button class="primary">"Save"</button>
      </footer>
    </form>
  </dialog.Dialog>
}

view InviteForm() {
  <form
    class="card invite"
    on.submit={
      await Server.people.invite(form)
      form.reset()
    }
  >
    <Field label="Their name" name="name" required autocomplete="off"/>
    <Field label="Their email" name="email" type="email" required autocomplete="off"/>
    <label>
      "Their role"
      <select name="role" value="technician">
        for role in Role.all { <option value={role.name}>{role.title}</option> }
      </select>
    </label>
    <p class="muted">"An admin can demote or disable any other admin, including you."</p>
    <button class="primary">"Invite"</button>
  </form>
}
