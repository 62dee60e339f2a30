import cli
import net
import shared_state
import tasks
import server/config
import server/listener
import ./gate { Tuning }
import ./journey { Journey }
import ./rank { Period }
import ./relay { Relay, Shared }
import ./talk

type Count = Int where it >= 1
type WholeNumber = Int where it >= 0
type Allowance = Duration where it >= 0s

// Relays shoppers' requests to workers, and under overload turns away whole visits.
data Options {
  listen: net.Address,        // where shoppers and workers connect
  journeys: List<Journey>,    // a kind of visit, as NAME:IMPORTANCE:SERVICE,SERVICE,...
  max_delay: Period = 1s,     // the queue delay at which a service's cutoff rises
  window: Period = 1s,        // how long a service must keep up before its cutoff falls a step
  job_timeout: Period = 10s,  // how long a worker has to answer
  max_hold: Allowance = 0s,   // how long a visit that's under way may wait in place of a refusal
  rotate_every: Period = 1h,  // how often shoppers change groups
  max_connections: Count?,    // how many callers to hold, if not as many as fit
  keep_places: WholeNumber?,  // how many of those can't be signed-in shoppers, if not a tenth
}
  where journeys.size > 0, "give at least one journey",
    has_distinct_names(journeys), "two journeys have the same name"

Options is cli.Cli { journeys as "JOURNEY" }

fn has_distinct_names(journeys: [Journey]) -> Bool {
  journeys.all(one => journeys.count(other => other.name == one.name) == 1)
}

// Returns how many shoppers may be signed in at once, when the relay holds `limit` connections.
fn shopper_places(limit: Int, keep_places: WholeNumber?) -> Count {
  kept = keep_places else (limit / 10)
  Count.of(limit - kept)
    else fail cli.invalid("relay", "--keep-places must be below the limit of {limit} connections")
}

fn keep_time() {
  while tasks.sleep(relay.tick_interval) is :woke {
    now = Clock.monotonic()
    if listener.is_draining() {
      shared_state.change(Shared, (state, tx) => state.shut_down(edit tx, now))
    }

    shared_state.change(Shared, (state, tx) => state.tick(edit tx, now))
  }
}

// The exit code is 2 for a bad option, and 1 for any other failure.
fn main() {
  options = cli.read<Options>("relay")
  listening = listener.Options { ..talk.options, max_connections: options.max_connections }
  max_shoppers = shopper_places(listening.effective_max_connections(), options.keep_places)
  tokens = config.tokens_from_env("TOKENS")
  tuning = Tuning { max_delay: options.max_delay, window: options.window }
  initial = Relay(options.journeys, tuning, options.job_timeout, max_shoppers, options.max_hold)
  with Shared = shared_state.new(initial, Relay.visit_tables) {
    has_listened = listener.serve(
      options.listen.host,
      options.listen.port,
      listening,
      port => Console.line("listening on {options.listen.line_with_port(port)}"),
      connection => talk.handle_connection(edit connection, tokens, options.rotate_every),
      talk.send_goodbye,
      background: keep_time,
    )
    if not has_listened { tasks.quit(1) }
  }
}
