// How long a slow route may take.
import server/http

// For a route that reads every orchard. A time limit of its own also lifts the limit of a second on
// the route's change to the store.
pub const for_every_orchard = http.Options { time_limit: 5m }
