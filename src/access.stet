// Who may do what. Everyone works for one merchant, so anyone who is signed in may read everything.
import server/http
import server/saved_state { Tx }
import server/verbs
import ./units { Stamp }

// Each role may do all that the ones above it may. Its rank is what's stored with an account.
pub table Role | rank: Int {
  inspector    | 0
  clerk        | 1
  owner        | 2
}

pub fn Role.of_rank(rank: Int) -> Role {
  Role.all.first_where(role => role.rank == rank) else panic("every account is given a role's rank")
}

// A handler that takes this can be called by a clerk or an owner.
pub type Clerk = verbs.HasRole<Text, 1>

// main sets the staff's role to the owner's.
pub type Owner = http.Staff<Text>

// Who is making this change, and when.
pub fn stamp(tx: Tx) -> Stamp {
  member = tx.members.get(tx.user_id) else panic("the caller is signed in, and accounts are kept")
  Stamp { by: member.name, at: tx.now }
}
