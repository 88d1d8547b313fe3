// The people who work at the yard, and the admins. Nobody joins by themselves: an admin adds them.
import error
import json { Json }
import server/account
import server/http { Anyone, Created, NoLimit, Reply, Request, Response, SignedIn, Staff }
import server/members
import server/verbs { Verbs }
import ./access { Job, admin_role }
import ./state { database }

pub fn add_routes(edit router: http.Router<Text>) {
  router.write("POST /logout", log_out)
  router.read("GET /people", list_people)
  router.write("DELETE /people/:id", remove_person)

  // These hash a password, so they get a longer time limit.
  router.with(members.slow, group => {
    group.write("POST /login", log_in)
    group.write("POST /people", add_person)
    group.write("POST /password", change_password)
  })
}

// Adds the admin whom the settings name, unless that name has been used. They get a higher role
// than anyone has, since server/members lets staff remove just those whose role is lower.
pub fn add_admin_from_settings() {
  highest = database.members().list().items.map(member => member.role).max()
  role = if highest is some(top) { top + 1 } else { admin_role }
  members.add_admin_from_env("ADMIN_NAME", "ADMIN_PASSWORD", database, role: role)
}

// server/members limits the rate of logins itself.
fn log_in(_: Anyone<NoLimit>, request: Request) -> Response {
  members.log_in_by_name(request, database)
}

fn log_out(caller: SignedIn<Text>, request: Request) -> Response {
  members.log_out(request, caller, database)
}

data PasswordChange is Json { old_password: account.Password, new_password: account.Password }

// The admin chooses each person's first password, so they need a way to replace it.
fn change_password(caller: SignedIn<Text>, request: Request, change: PasswordChange) -> Response {
  members.new_password(
    request,
    caller,
    change.old_password,
    change.new_password,
    database,
    (_, member) => member.to_response(),
  )
}

data NewPerson is Json { name: Text, password: Text, job: Job }

// `job` is a Job's name, or "admin".
data Person is Json { id: Text, name: Text, job: Text }

fn add_person(admin: Staff<Text>, request: Request, new: NewPerson) -> Response {
  password = members.hash_password(new.password, database)
  database.write(request, admin, (state, tx) => {
    member = members.add_account(edit tx, new.name, password, database)
    state.jobs.insert(member.id, new.job)
    Created(Person { id: member.id, name: member.name, job: new.job.name }).respond()
  })
}

data People is Json { people: List<Person> }

fn list_people(_: Staff<Text>) -> People {
  state = database.state()
  people = database.members().list().items.filter_map(member => {
    job = if member.role >= admin_role { "admin" } else { try state.jobs.get(member.id)?.name }
    Person { id: member.id, name: member.name, job }
  })

  People { people }
}

fn remove_person(admin: Staff<Text>, request: Request, id: Str) -> Response {
  database.write(request, admin, (state, tx) => {
    _ = error.found(tx.members.get(id))
    members.remove_account(edit tx, id, members.as_staff(admin), database)
    state.jobs.remove(id)
    http.empty(204)
  })
}
