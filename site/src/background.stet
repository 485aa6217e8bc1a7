// Slow work, done beside the page if that's possible without waiting long for the network.
import worker

// A new worker may have to fetch its script. If that takes longer than this, the page does without.
const longest_start = 400ms

// Once its worker has started it needs the network no more, however long the work takes. The worker
// ends with the task that started it.
pub unique type Runner { started: worker.Kept<Bool>? }

pub fn start() -> Runner {
  started = await race(
    () => await worker.keep(() => true),
    () => {
      await sleep(longest_start)
      none
    },
  )

  Runner { started }
}

pub fn Runner.run<R: Owned>(edit self, work: pure fn() -> R uses nothing) -> R {
  if edit @started is some(started) { await started.run(_ => work()) } else { work() }
}
