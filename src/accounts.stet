// The staff's accounts. Nobody can sign up: head managers come from the settings, and managers
// add everyone else.
import json { Json }
import settings
import server/account { Password }
import server/http { Anyone, Created, NoLimit, Reply, Request, Response, SignedIn, Staff }
import server/members
import server/verbs { Verbs }
import ./access { first_head_role, manager_role, new_head_role }
import ./state { database }

pub fn add_routes(edit router: http.Router<Text>) {
  router.write("POST /logout", log_out)
  router.read("GET /staff", list)
  router.write("DELETE /staff/:id", disable)

  // These hash a password, so they get a longer time limit.
  router.with(members.slow, group => {
    group.write("POST /login", log_in)
    group.write("POST /password", change_password)
  })

  // A request is usually stored as a hash in case it's repeated, and this one has a password.
  router.with(http.Options { ..members.slow, sensitive: true }, group => {
    group.write("POST /staff", add)
  })
}

pub fn add_head_manager_from_env() {
  staff = database.members()
  is_taken = settings.text("MANAGER_NAME") is some(name) and staff.by_name(name) is not none

  // The library leaves a taken name alone, but logs a warning if its role is less than this one.
  role = if is_taken {
    first_head_role
  } else {
    new_head_role(staff.list().items.map(it => it.role))
  }

  members.add_admin_from_env("MANAGER_NAME", "MANAGER_PASSWORD", database, role)
}

// server/members limits guessing itself.
fn log_in(_: Anyone<NoLimit>, request: Request) -> Response {
  members.log_in_by_name(request, database)
}

fn log_out(caller: SignedIn<Text>, request: Request) -> Response {
  members.log_out(request, caller, database)
}

data NewPassword is Json { password: Password, new_password: Password }

fn change_password(caller: SignedIn<Text>, request: Request, sent: NewPassword) -> Response {
  members.new_password(
    request,
    caller,
    sent.password,
    sent.new_password,
    database,
    (_, member) => member.to_response(),
  )
}

type Job = agent | manager
data NewColleague is Json { name: Text, password: Text, job: Job }
data Colleague is Json { id: Text, name: Text, job: Job, disabled: Bool = false }
data Colleagues is Json { staff: List<Colleague> }

fn list(_: SignedIn<Text>) -> Colleagues {
  staff = database.members().list().items.map(member => Colleague {
    id: member.id,
    name: member.name,
    job: if member.role >= manager_role { :manager } else { :agent },
    disabled: member.disabled,
  })

  Colleagues { staff }
}

fn add(manager: Staff<Text>, request: Request, new: NewColleague) -> Response {
  hash = members.hash_password(new.password, database)
  database.write(request, manager, (_, tx) => {
    member = members.add_account(edit tx, new.name, hash, database)
    if new.job is :manager {
      members.set_role(edit tx, member.id, manager_role, members.as_staff(manager), database)
    }

    Created(Colleague { id: member.id, name: member.name, job: new.job }).respond()
  })
}

// The account is kept, since deals name the agent who reserved them.
fn disable(manager: Staff<Text>, request: Request, id: Str) -> Response {
  database.write(request, manager, (_, tx) => {
    members.disable(edit tx, id, members.as_staff(manager), database)
    http.empty(204)
  })
}
