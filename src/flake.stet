// The watcher's present flake: its crystal, the pace that it grows at, and every other fact that
// goes when the flake does. A new flake is a new value, so no fact has to be reset by hand.
import ./crystal { Crystal, gains_ice }
import ./weather { Weather }

// The work that one step of the crystal costs. A tick does one unit for each ring of room, and a
// ring takes about a hundred steps, so a window of any size fills in about 200 seconds.
const work_per_step = 20

// The first rings come sooner, so that there's something to see.
const early_rings = 3

const fast_speed = 8

// A file may hold a shape that was drawn by hand, and that never gains ice in some weather. So one
// tick hurries an opened flake by at most this many steps, which is about three rings' worth.
const most_hurried_steps = 300

// A flake of this many rings or fewer is soon grown again, so it's discarded without a question.
const expendable_rings = 3

// How far the current weather has got toward leaving a band of ice.
pub type Band =
  | pending  // the weather is new, and the watcher may only be passing through it
  | overdue  // it has been held, and nothing has frozen in it yet
  | formed

// Whether a file holds all of a flake's ice.
pub type SaveState =
  | unsaved
  | in_doubt  // a save failed, but may have left its file all the same
  | saved

// Where a flake's saving stands. `last_name` is the file that it was last saved to, which may have
// less ice than the flake has now.
pub data Saving { state: SaveState = :unsaved, last_name: Text? = none }

pub type Flake {
  pub readonly crystal: Crystal,
  pub readonly band: Band = :formed,
  pub readonly saving: Saving = Saving {},
  pub readonly is_from_file: Bool = false,
  pub readonly has_grown_to_edge: Bool = false,  // whether its last ring filled the window then
  work: Size = 0,                                // done toward the next step
}

pub fn Flake.speck(weather: Weather, seed: u64) -> Flake {
  Flake { crystal: Crystal.new(weather, seed) }
}

// An opened flake counts as saved, but has no last save, so its first s makes a new file.
pub fn Flake.from_file(take crystal: Crystal) -> Flake {
  Flake { crystal, saving: Saving { state: :saved }, is_from_file: true }
}

// Grows for one tick, in a window that has room for a flake of this reach. The claims about this
// are on `App.tick`.
pub fn Flake.grow(edit self, weather: Weather, room: Size, is_fast: Bool) {
  if @crystal.reach >= room { return }
  reach_before = @crystal.reach
  speed = if is_fast { fast_speed } else { 1 + max(0, early_rings - reach_before) }
  @work += room * speed
  while @work >= work_per_step and @crystal.reach < room {
    invariant if @band is :overdue { @crystal.reach < room }

    @step(weather)
    @work -= work_per_step
  }

  if @band is :overdue { @hurry(weather) }
  if @crystal.reach > reach_before { @has_grown_to_edge = @crystal.reach == room }
}

// To hurry is just to take more of the same steps, as far as the first ice. README.md calls this
// skipping ahead.
fn Flake.hurry(edit self, weather: Weather) {
  claim if old @band is :overdue {
    gains_ice(old @crystal, @crystal) or (old @is_from_file and Crystal.step.calls.size == 300)
  }

  claim @crystal.reach <= old @crystal.reach + 1

  var hurried_steps = 0
  while @band is :overdue and (hurried_steps < most_hurried_steps or not @is_from_file) {
    invariant Crystal.step.calls.size == hurried_steps
    invariant if @band is :overdue { @crystal.reach == old @crystal.reach }

    @step(weather)
    hurried_steps += 1
  }
}

fn Flake.step(edit self, weather: Weather) {
  if @crystal.step(weather) {
    @band = :formed
    @saving.state = :unsaved
  }
}

pub fn Flake.owe_band(edit self) { @band = :pending }

pub fn Flake.hurry_band(edit self) {
  if @band is :pending { @band = :overdue }
}

pub fn Flake.mark_saved(edit self, name: Str) {
  @saving = Saving { state: :saved, last_name: name }
}

// A doubt about one save takes nothing away from an earlier one that worked.
pub fn Flake.mark_save_in_doubt(edit self) {
  if not @is_saved() { @saving.state = :in_doubt }
}

pub fn Flake.is_saved(self) -> Bool { @saving.state is :saved }

pub fn Flake.is_small(self) -> Bool { @crystal.reach <= expendable_rings }

// Whether the flake can be given up without a save.
pub fn Flake.can_be_spared(self) -> Bool { @is_small() or @is_saved() }
