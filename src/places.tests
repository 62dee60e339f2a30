// These tests fill the real main with callers, on a simulated network and clock.
import server/scenarios { close, wait }
import ./main { connect_shopper, report, send, shopper_token, with_workers, worker_token }

fn dial_shopper(name: Str) -> Text { send(name, "shopper {shopper_token} {name}\n") }

fn dial_worker(name: Str) -> Text { send(name, "worker {worker_token} pay\nready\n") }

test "a restarted worker and the report get in while shoppers keep retrying" with scenarios {
  with_workers(["--max-connections", "20"], () => {
    for n in 0..18 { connect_shopper("shopper-{n}") }
    close("pay")
    wait(100ms)
    _ = dial_shopper("nineteenth")
    for n in 0..18 {
      expect send("shopper-{n}", "begin buy\n") == "refused no_workers pay\n"
    }

    expect report().contains("service pay cutoff=0 workers=0 ")
    expect dial_worker("pay") == "welcome\n"
  })
}
