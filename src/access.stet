// Who may do what. A handler's first parameter names the least role that may call it.
import server/verbs

// An `outsider` doesn't work for the agency. `rank` is the role that the account library stores.
pub table Role | rank: Int {
  outsider     | 0
  staff        | 1
  manager      | 2
}

pub type Manager = verbs.HasRole<Text, 2>
