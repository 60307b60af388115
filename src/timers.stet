// The view's one-off timers. The library knows a timer only by its name, and keeps it running as
// long as each frame asks about that name. So to start one afresh, even between two frames, is to
// give it a new name.
import extra/term_ui as ui

pub table Timer | delay: Duration {
  question      | 4s   // until a question lapses
  notice        | 4s   // until news leaves the status line
  next_flake    | 10s  // until looping replaces a fully grown flake

  // A weather that's held this long is hurried into a band, well inside the three seconds that are
  // promised. This isn't counted in ticks, since a huge window misses some.
  hurry         | 1500ms
}

// How many times each Timer has been restarted, which serves only to name it.
pub type Timers { restarts: [Size; 4] }

pub fn Timers.new() -> Timers { Timers { restarts: [0; 4] } }

pub fn Timers.restart(edit self, timer: Timer) { @restarts[Int(timer)] += 1 }

// Returns true once, when the view has been asking about this timer for all of its delay.
pub fn Timers.has_run_out(self, timer: Timer) -> Bool {
  ui.after("{timer.name} {@restarts[Int(timer)]}", timer.delay)
}
