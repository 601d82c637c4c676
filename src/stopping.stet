// Holds off Ctrl-C, SIGTERM and SIGHUP while there's something to clear up.
//
// `sockets.until_signal` won't do for this, since it lets a second Ctrl-C kill the program at once.
import sockets { SignalQueue }
import tasks
import unix { SignalKind }

// How long the program has left to end by itself, if a signal comes while `heeded_signals` looks.
const grace_ms = 5000

// Runs `work`, which a signal doesn't cut short, but for the part that it gives to `Stop.allow`.
// Returns its result, and any signal that came. The program should then end by that.
pub fn hold_off<R: Owned>(work: fn(edit Stop) -> R) -> (R, SignalKind?) {
  (heeded, early) = heeded_signals()
  sockets.receive_signals(heeded, queue => {
    var stop = Stop { queue, signal: early }
    done = work(edit stop)
    (done, stop.signal else queue.next(wait: 0s))
  })
}

pub type Stop { queue: read SignalQueue, signal: SignalKind? }

// Runs `work`, and cancels it if a signal comes, or has come already.
pub fn Stop.allow<E>(edit self, work: fn() fails E) {
  tasks.cancel_when_with(edit @signal, work, signal => { signal = signal else @queue.next() })
}

// A queue would catch even a signal that the program was started to ignore, as after a script's
// `&`. Catching them for a moment shows which those are. This also returns one that came meanwhile.
fn heeded_signals() -> (List<SignalKind>, SignalKind?) {
  all: List<SignalKind> = [:int, :term, :hup]

  // With `mutes`, a signal that came now would be dropped.
  :held(level, heeded) = Signals.catch(all, mutes: false, ms: grace_ms) else return (all, none)

  // With `failed`, any later failure would end the program by that signal, which is main's job.
  (heeded, Signals.release(level, failed: false))
}
