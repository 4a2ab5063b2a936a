// A bakery's book of standing orders. The rules are in rules/, and the state is in office.stet.
import calls { CallError }
import ./parts/frame { Frame }
import ./screens/day

view NotFound(error: CallError) at else in Frame {
  <title>"Not found · Standing Orders"</title>
  <h1>{error.message}</h1>
  <p><a href="/">"Go to today's deliveries"</a></p>
}
