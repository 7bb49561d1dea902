// The owner's routes, which say who may use the desk.
import error
import json { Json }
import server/http { Created, Reply, Request, Response, Staff }
import server/members
import server/password_reset
import server/verbs { Verbs }
import ./access { Role }
import ./state { database }

pub fn add_routes(edit router: http.Router<Text>) {
  claim before http.Router.adds(_, route, _) { route.entry is :staff }

  router.read("GET /api/people", list)
  router.write("POST /api/people", invite)
  router.write("PUT /api/people/:id", set_standing)
}

// One owner can't remove another, so only the server's settings make an owner.
type GivenRole = Role where it is not :owner, "must be administrator or reviewer"

data Invitation is Json { email: Text, role: GivenRole }
data PersonView is Json { id: Text, email: Text, role: Role, is_active: Bool, has_accepted: Bool }

data People is Json { people: List<PersonView> }

fn list(_: Staff<Text>) -> People { People { people: database.members().list().items.map(view) } }

// The person is mailed a link, by which they choose a password that the owner never sees.
fn invite(owner: Staff<Text>, request: Request, invitation: Invitation) -> Response {
  claim before members.set_role(_, _, rank, _, _) { is_below_owner(rank) }

  database.write(request, owner, (_, tx) => {
    member = password_reset.invite(edit tx, invitation.email, members.as_staff(owner), database)
    members.set_role(edit tx, member.id, invitation.role.rank, members.as_staff(owner), database)
    Created(view(tx.members.get(member.id) else panic("they were just added"))).respond()
  })
}

data Standing is Json { role: GivenRole, is_active: Bool }

// People are shut out and never removed, so that proposals and decisions keep their names.
fn set_standing(owner: Staff<Text>, request: Request, id: Str, standing: Standing) -> Response {
  claim before members.set_role(_, _, rank, _, _) { is_below_owner(rank) }

  database.write(request, owner, (_, tx) => {
    _ = error.found(tx.members.get(id))
    members.set_role(edit tx, id, standing.role.rank, members.as_staff(owner), database)
    if standing.is_active {
      members.enable(edit tx, id, members.as_staff(owner), database)
    } else {
      members.disable(edit tx, id, members.as_staff(owner), database)
    }

    http.empty(204)
  })
}

// The server takes anyone of the owner's rank or more for staff.
spec fn is_below_owner(rank: Int) -> Bool { rank < Role.owner.rank }

fn view(member: members.Member) -> PersonView {
  role = access.role_of(member.role) else panic("a member gets a role as they're added")
  PersonView {
    id: member.id,
    email: member.name,
    role,
    is_active: not member.disabled,
    has_accepted: not member.invited,
  }
}
