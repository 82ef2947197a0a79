// Has the page's tabs take turns at saving.
//
// Each tab reads its own copy of the browser's storage. That falls behind for as long as the tab is
// busy, and a large save takes a tenth of a second to reach it. So a tab catches up before it
// saves, and sends a small signal ahead, which reaches the others in a millisecond or two.

pub const signal_key = "who-drove-these-miles-saving"

const wait_time = 10ms
const most_waits = 300
const short_time = 5ms

// Runs `work` once this tab has heard of every other tab's saves. They wait for it, so it has to be
// quick.
pub fn take_turn<R: Owned>(work: fn() -> R) -> R {
  await wait_for_others()
  _ = Storage.set(:local, signal_key, "")
  done = work()
  _ = Storage.set(:local, signal_key, none)
  done
}

// A signal that outlasts these waits was left by a tab that crashed.
fn wait_for_others() {
  for _ in 0..most_waits {
    await catch_up()
    if Storage.get(:local, signal_key) is none { return }
    await sleep(wait_time)
  }
}

// Lets the browser deliver what's waiting, which takes one pause to queue and another to run. If
// that keeps the tab busy, more may have come meanwhile.
fn catch_up() {
  for _ in 0..5 {
    began = Clock.monotonic()
    await sleep(0s)
    await sleep(0s)
    if Clock.monotonic() - began < short_time { return }
  }
}
