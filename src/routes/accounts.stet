// Logging in and out, and the owner's routes for the staff. Nobody signs themselves up.
import error
import json { Json }
import server/account
import server/http { Anyone, Created, NoLimit, Reply, Request, Response, SignedIn }
import server/members
import server/verbs { Verbs }
import /src/access { Owner, Role }
import /src/state { database }

pub fn add_routes(edit router: http.Router<Text>) {
  router.write("POST /logout", log_out)
  router.read("GET /staff", list_staff)
  router.write("DELETE /staff/:id", dismiss)

  // These hash a password, so they get a longer time limit.
  router.with(members.slow, group => {
    group.write("POST /login", log_in)
    group.write("POST /password", change_password)
    group.write("POST /staff", hire)
  })
}

// server/members limits the guesses itself.
fn log_in(_: Anyone<NoLimit>, request: Request) -> Response {
  members.log_in_by_name(request, database)
}

fn log_out(caller: SignedIn<Text>, request: Request) -> Response {
  members.log_out(request, caller, database)
}

data NewPassword is Json { old_password: account.Password, password: account.Password }

fn change_password(caller: SignedIn<Text>, request: Request, sent: NewPassword) -> Response {
  members.new_password(request, caller, sent.old_password, sent.password, database, (_, member) => {
    member.to_response()
  })
}

data Person is Json { id: Text, name: Text, role: Role, is_dismissed: Bool = false }
data People is Json { staff: List<Person> }

fn list_staff(_: Owner) -> People {
  staff = database.members().list().items.map(member => Person {
    id: member.id,
    name: member.name,
    role: Role.of_rank(member.role),
    is_dismissed: member.disabled,
  })

  People { staff }
}

data NewPerson is Json { name: Text, password: Text, role: Role }

fn hire(owner: Owner, request: Request, new: NewPerson) -> Response {
  hash = members.hash_password(new.password, database)
  database.write(request, owner, (_, tx) => {
    member = members.add_account(edit tx, new.name, hash, database).to_member()
    members.set_role(edit tx, member.id, new.role.rank, members.as_staff(owner), database)
    Created(Person { id: member.id, name: member.name, role: new.role }).respond()
  })
}

// The account is kept, so that nobody else can take a name that's on labels and reports.
fn dismiss(owner: Owner, request: Request, id: Str) -> Response {
  database.write(request, owner, (_, tx) => {
    // `as_staff` wouldn't cover another owner. The caller stays, so there's always an owner.
    if id == tx.user_id { fail error.forbidden("You can't dismiss yourself.") }
    members.disable(edit tx, id, members.allowed_by_app(), database)
    http.empty(204)
  })
}
