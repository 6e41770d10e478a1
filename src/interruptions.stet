// Turns signals, and a reader that has gone, into a cancel that the work can tidy up after.
import sockets

// Runs `work`, which is canceled by Ctrl-C, SIGTERM, SIGHUP or a closed pipe, and may then take as
// long as it needs. Returns its exit code.
pub fn run_cancelable(work: fn() -> u8) -> u8 {
  // A Ctrl-C kills the run if it follows a signal that the same call caught, so it has a call of
  // its own.
  (code, signal) = sockets.until_signal([:term, :hup], forever, () => {
    sockets.until_signal([:int], forever, work).0
  })

  // After any other signal the report has been printed, and the exit code should agree with it.
  if signal == :pipe { Signals.exit_with_signal(:pipe) }
  code
}
