// The server's routes.
import server/backend
import server/http
import ./account
import ./account_mail
import ./ballots
import ./merging
import ./questions
import ./results
import ./review
import ./rounds
import ./people
import ./reset
import ./state { database }
import ./voting

// To keep one user from filling the server, add `calls_per_tenant` (`stet doc OVERLOAD`).
pub fn config() -> http.Config { http.Config {} }

// A file's add_routes serves its queries and mutations.
pub fn add(edit router: backend.Router) {
  account.add_routes(edit router)
  ballots.add_routes(edit router)
  questions.add_routes(edit router)
  results.add_routes(edit router)
  rounds.add_routes(edit router)
  reset.add_routes(edit router)
  voting.add_routes(edit router)

  // The log names the caller of each write. Only for these does it say what they acted on, since in
  // a member's own calls that would be their pick or their suggestion.
  router.with(http.Options { logged_params: ["id"] }, logged => {
    merging.add_routes(edit logged)
    people.add_routes(edit logged)
    review.add_routes(edit logged)
  })

  backend.add_sign_out(edit router, database)
  router.background(() => account_mail.send_codes(database))
  router.background(() => account_mail.send_links(database))
  router.background(() => voting.close_at_deadlines())
}

// Says who sent each request.
pub fn identify(request: backend.Credentials) -> backend.Identity {
  backend.identify(request, database.members())
}
