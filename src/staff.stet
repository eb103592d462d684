// The firm's staff, and how they sign in. Nobody can sign themselves up: a director adds them.
import error
import json { Json }
import server/account { Password }
import server/http { Anyone, Created, NoLimit, Reply, Request, Response, SignedIn }
import server/members
import server/verbs { Verbs }
import ./access { Director, Role }
import ./query_names { Only }
import ./state { database }

pub fn add_routes(edit router: http.Router<Text>) {
  router.write("POST /logout", log_out)
  router.read("GET /staff", list)
  router.write("DELETE /staff/:id", remove)

  // These hash a password, so they get a longer time limit.
  router.with(members.slow, group => {
    group.write("POST /login", log_in)
    group.write("PUT /me/password", change_password)
    group.write("POST /staff", add)
  })
}

// server/members limits how often this is called.
fn log_in(_: Anyone<NoLimit>, request: Request) -> Response {
  members.log_in_by_name(request, database)
}

fn log_out(caller: SignedIn<Text>, request: Request) -> Response {
  members.log_out(request, caller, database)
}

data PasswordChange is Json { old_password: Password, new_password: Password }

fn change_password(caller: SignedIn<Text>, request: Request, change: PasswordChange) -> Response {
  members.new_password(
    request,
    caller,
    change.old_password,
    change.new_password,
    database,
    (_, member) => member.to_response(),
  )
}

data Person is Json { id: Text, name: Text, role: Role }
data People is Json { staff: List<Person> }

fn list(_: Director, _: Only<()>) -> People {
  staff = database.members().list().items.map(member => {
    role = Role.from_number(member.role) else panic("every member is added with a role")
    Person { id: member.id, name: member.name, role }
  })

  People { staff }
}

data NewPerson is Json { name: Text, password: Text, role: Role }

fn add(director: Director, request: Request, new: NewPerson) -> Response {
  password = members.hash_password(new.password, database)
  database.write(request, director.caller, (_, tx) => {
    member = members.add_account(edit tx, new.name, password, database)
    members.set_role(edit tx, member.id, new.role.number, members.allowed_by_app(), database)
    Created(Person { id: member.id, name: member.name, role: new.role }).respond()
  })
}

// A director may remove another, but not themselves, so the firm always has one.
fn remove(director: Director, request: Request, id: Str) -> Response {
  database.write(request, director.caller, (_, tx) => {
    if id == tx.user_id {
      fail error.conflict("you can't remove yourself", code: "own_account")
    }

    _ = error.found(tx.members.get(id))
    members.remove_account(edit tx, id, members.allowed_by_app(), database)
    http.empty(204)
  })
}
