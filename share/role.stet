// Everyone who joins is a newcomer, and sees nothing until an admin gives them another role.
pub table Role | title: Str {
  newcomer     | "No role"
  technician   | "Leak technician"
  supervisor   | "Supervisor"
  liaison      | "Customer liaison"
  fire         | "Fire service"
  control      | "Control room"
  admin        | "Admin"
}
