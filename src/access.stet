// Who may see and do what. Queries and mutations get their rows from these functions, and don't
// test the user themselves. What only a coordinator may do is in an export that takes `Staff`.
import server/backend { User }
import ./roles { Role }

pub fn is_coordinator(user: User) -> Bool { user.role >= Role.coordinator.rank() }
pub fn is_admin(user: User) -> Bool { user.role >= Role.admin.rank() }
