// The front desk, where a receptionist makes a sheet.
import ./layout { Shell }

view DeskScreen() at "/" in Shell {
  <title>"Front desk"</title>
  <h1>"Front desk"</h1>
}
