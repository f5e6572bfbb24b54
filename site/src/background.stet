// Long searches, which run in a worker if one can be had, and otherwise pause the page.
import worker

// A worker's script comes from the server, which may never answer.
const patience = 1s

pub fn compute<R: Owned + Copy>(search: pure fn() -> R uses nothing) -> R {
  if await has_worker() and await worker.run(search) is some(found) { found } else { search() }
}

// A slow search would look just like a stalled connection, so it's an empty job that's timed. The
// worker that answers it is then free for the search.
fn has_worker() -> Bool {
  await race(
    () => await worker.run(() => true) else false,
    () => {
      await sleep(patience)
      fetch_worker()
      false
    },
  )
}

// If the connection is only slow, this has a worker ready for the next search.
action fetch_worker() {
  skip if running

  _ = await worker.run(() => true)
}
