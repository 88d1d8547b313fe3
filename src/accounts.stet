// The people who work at the yard. Nobody joins by themselves: the admin adds them.
import error
import json { Json }
import server/account
import server/http { Anyone, Created, NoLimit, Reply, Request, Response, SignedIn, Staff }
import server/members
import server/verbs { Verbs }
import ./access { Job }
import ./state { database }

pub fn add_routes(edit router: http.Router<Text>) {
  router.write("POST /logout", log_out)
  router.read("GET /people", list_people)
  router.write("DELETE /people/:id", remove_person)

  // These hash a password, so they get a longer time limit.
  router.with(members.slow, group => {
    group.write("POST /login", log_in)
    group.write("POST /people", add_person)
    group.write("POST /password", change_password)
  })
}

// server/members limits the rate of logins itself.
fn log_in(_: Anyone<NoLimit>, request: Request) -> Response {
  members.log_in_by_name(request, database)
}

fn log_out(caller: SignedIn<Text>, request: Request) -> Response {
  members.log_out(request, caller, database)
}

data PasswordChange is Json { old_password: account.Password, new_password: account.Password }

// The admin chooses each person's first password, so they need a way to replace it.
fn change_password(caller: SignedIn<Text>, request: Request, change: PasswordChange) -> Response {
  members.new_password(
    request,
    caller,
    change.old_password,
    change.new_password,
    database,
    (_, member) => member.to_response(),
  )
}

data NewPerson is Json { name: Text, password: Text, job: Job }
data Person is Json { id: Text, name: Text, job: Job }

fn add_person(admin: Staff<Text>, request: Request, new: NewPerson) -> Response {
  password = members.hash_password(new.password, database)
  database.write(request, admin, (state, tx) => {
    member = members.add_account(edit tx, new.name, password, database)
    state.jobs.insert(member.id, new.job)
    Created(Person { id: member.id, name: member.name, job: new.job }).respond()
  })
}

data People is Json { people: List<Person> }

fn list_people(_: Staff<Text>) -> People {
  state = database.state()
  people = database.members().list().items.filter_map(member => {
    Person { id: member.id, name: member.name, job: try state.jobs.get(member.id) }
  })

  People { people }
}

fn remove_person(admin: Staff<Text>, request: Request, id: Str) -> Response {
  database.write(request, admin, (state, tx) => {
    _ = error.found(state.jobs.get(id))
    members.remove_account(edit tx, id, members.as_staff(admin), database)
    state.jobs.remove(id)
    http.empty(204)
  })
}
