// Who may do what. Everyone works for one merchant, so anyone who is signed in may read everything.
import server/verbs

// Each role may do all that the ones above it may. Its rank is what's stored with an account.
pub table Role | rank: Int {
  inspector    | 0
  clerk        | 1
  owner        | 2
}

// A handler that takes this can be called by a clerk or an owner.
pub type Clerk = verbs.HasRole<Text, 1>
