// Who may see and do what. Queries and mutations get their rows from these functions, and don't
// test the user themselves.
import calls
import server/backend { Staff }
import ./roles { Role }

// Dispatchers say who drives, but only an admin appoints dispatchers and admins.
pub fn roles_to_give(staff: Staff) -> List<Role> {
  Role.all.filter(role => role.rank() < staff.role or staff.role >= Role.admin.rank())
}

pub fn check_may_give(staff: Staff, role: Role) {
  if not roles_to_give(staff).has(role) {
    fail calls.forbidden("Only an admin can appoint a dispatcher or an admin.")
  }
}
