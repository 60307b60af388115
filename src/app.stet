// The program's state, and what time and the watcher can do to it. This module knows nothing about
// the screen, apart from how much room it's told that there is.
import ./album { Album }
import ./crystal { Crystal, gains_ice, keeps_ice, new_ice_records }
import ./hex { Hex, center }
import ./save_format { SavedFlake }
import ./weather { Nudge, Weather }

pub const tick_period = 100ms

// The work that one step of the crystal costs. A tick does one unit for each ring of room, and a
// ring takes about a hundred steps, so a window of any size fills in about 200 seconds.
const work_per_step = 20

// The first rings come sooner, so that there's something to see.
const early_rings = 3

const fast_speed = 8

// A file may hold a shape that was drawn by hand, and that never gains ice in some weather. So one
// tick hurries an opened flake by at most this many steps, which is about three rings' worth.
const most_hurried_steps = 300

// A flake of this many rings or fewer is soon grown again, so it's discarded without a question.
const expendable_rings = 3

// The ways that the watcher can give up a flake.
pub type Discard = start_again | open | quit

// How far the current weather has got toward leaving a band of ice.
pub type Band =
  | pending  // the weather is new, and the watcher may only be passing through it
  | overdue  // it has been held, and nothing has frozen in it yet
  | formed

pub type App {
  pub readonly crystal: Crystal,
  pub readonly weather: Weather = Weather {},
  pub readonly change_count: Size = 0,  // of the weather
  pub readonly band: Band = :formed,
  pub is_paused: Bool = false,
  pub is_fast: Bool = false,
  pub shows_vapor: Bool = false,
  pub is_looping: Bool = false,
  pub readonly wait_count: Size = 0,  // of times that looping's wait has begun afresh
  pub album: Album? = none,           // while it's shown, in place of the crystal
  pub page_turns: Size = 0,           // of the list of keys
  pub readonly ticks: Size = 0,       // leaving out those that were paused
  pub notice: Text? = none,           // news for the watcher, which the screen clears after a while
  pub readonly notice_count: Size = 0,
  pub readonly is_saved: Bool = false,  // whether a save holds all of the crystal's ice
  pub readonly is_save_in_doubt: Bool = false,  // whether one that failed may hold it all the same
  pub readonly last_save: Text? = none,  // the name of the file that this flake was last saved to
  pub readonly is_from_file: Bool = false,
  pub readonly has_grown_to_edge: Bool = false,  // whether its last ring filled the window then
  pub readonly question: Discard? = none,        // what the watcher is being asked to confirm
  pub readonly question_count: Size = 0,
  work: Size = 0,
}

pub fn App.new(seed: u64) -> App { App { crystal: Crystal.new(Weather {}, seed) } }

// Lets `tick_period` pass, in a window that has room for a flake of this reach.
pub fn App.tick(edit self, room: Size) {
  // No size of window costs the crystal any ice, and it never outgrows its window.
  claim keeps_ice(old @crystal, @crystal)
  claim @crystal.reach <= max(room, old @crystal.reach)
  claim every hex: Hex {
    if @crystal.is_ice(hex) returns true { hex.ring() <= max(room, old @crystal.reach) }
  }

  claim if old @is_paused or old @album is not none { identical(self, old self) }

  // A flake with no room to grow just waits, with its frost and vapor as they were.
  claim if old @crystal.reach >= room { identical(@crystal, old @crystal) }
  claim @weather == old @weather and new_ice_records(old @crystal, @crystal, @weather)

  // An overdue band forms as soon as the flake can grow, and it takes new ice to form one. The one
  // exception is an opened flake whose hurry runs to its limit and freezes nothing.
  spec can_grow =
    not (old self).is_paused and (old self).album is none and (old self).crystal.reach < room
  claim if old @band is :overdue and can_grow {
    gains_ice(old @crystal, @crystal)
      or (old @is_from_file and App.hurry called and Crystal.step.calls.size >= 300)
  }

  claim @band == if gains_ice(old @crystal, @crystal) { :formed } else { old @band }

  // A save holds the flake exactly until it gains ice.
  claim @is_saved == (old @is_saved and not gains_ice(old @crystal, @crystal))

  // A window that shrinks around the flake doesn't count as the flake growing to its edge.
  claim @has_grown_to_edge
    == if @crystal.reach > old @crystal.reach {
      @crystal.reach == room
    } else {
      old @has_grown_to_edge
    }

  if @is_paused or @album is not none { return }
  @ticks += 1

  if @crystal.reach >= room { return }
  reach_before = @crystal.reach
  @work += room * @speed()
  while @work >= work_per_step and @crystal.reach < room {
    invariant if @band is :overdue { @crystal.reach < room }

    @step()
    @work -= work_per_step
  }

  if @band is :overdue { @hurry() }
  if @crystal.reach > reach_before { @has_grown_to_edge = @crystal.reach == room }
}

// To hurry is just to take more of the same steps, as far as the first ice.
fn App.hurry(edit self) {
  claim if old @band is :overdue {
    gains_ice(old @crystal, @crystal) or (old @is_from_file and Crystal.step.calls.size == 300)
  }

  claim @crystal.reach <= old @crystal.reach + 1

  var hurried_steps = 0
  while @band is :overdue and (hurried_steps < most_hurried_steps or not @is_from_file) {
    invariant Crystal.step.calls.size == hurried_steps
    invariant if @band is :overdue { @crystal.reach == old @crystal.reach }

    @step()
    hurried_steps += 1
  }
}

fn App.step(edit self) {
  if @crystal.step(@weather) {
    @band = :formed
    @is_saved = false
    @is_save_in_doubt = false
  }
}

fn App.speed(self) -> Size {
  if @is_fast { fast_speed } else { 1 + max(0, early_rings - @crystal.reach) }
}

pub fn App.nudge(edit self, nudge: Nudge) {
  claim identical(@crystal, old @crystal)

  // Every change is owed a band, and a nudge that changes nothing starts no hurry.
  claim if @weather == old @weather { identical(self, old self) } else { @band is :pending }

  weather = @weather.nudged(nudge)
  if weather == @weather { return }
  @weather = weather
  @change_count += 1
  @band = :pending
}

// If the weather has left no band yet, the next tick that can grow the flake will make one.
pub fn App.hurry_band(edit self) {
  if @band is :pending { @band = :overdue }
}

pub fn App.announce(edit self, take notice: Text) {
  @notice = notice
  @notice_count += 1
}

pub fn App.mark_saved(edit self, name: Str) {
  @is_saved = true
  @last_save = name
}

pub fn App.mark_save_in_doubt(edit self) { @is_save_in_doubt = true }

// Whether the flake can be given up without a save.
pub fn App.can_be_spared(self) -> Bool { @crystal.reach <= expendable_rings or @is_saved }

// Returns whether to go ahead. If that would lose unsaved work, it raises a question instead, even
// if that one is standing already, since a key that's held down repeats.
pub fn App.request(edit self, discard: Discard) -> Bool {
  claim result == (@crystal.reach <= 3 or @is_saved)
  claim if result { @question is none } else { @question == discard }

  if @can_be_spared() {
    @question = none
    return true
  }

  @question = discard
  @question_count += 1
  false
}

pub fn App.withdraw_question(edit self) { @question = none }

// Begins a new speck in the same weather.
pub fn App.start_again(edit self, seed: u64) {
  claim @weather == old @weather and @is_fast == old @is_fast and @shows_vapor == old @shows_vapor
  claim not @is_paused and @is_looping == old @is_looping
  claim not @is_saved and not @is_from_file and not @has_grown_to_edge and @band is :formed
  claim @crystal.reach == 0 and @crystal.at(center) == :ice(@weather)

  @crystal = Crystal.new(@weather, seed)
  @band = :formed
  @is_saved = false
  @is_save_in_doubt = false
  @last_save = none
  @is_from_file = false
  @has_grown_to_edge = false
  @is_paused = false
  @work = 0
}

// Whether looping is waiting to replace the flake, in a window with this much room.
pub fn App.awaits_next(self, room: Size) -> Bool {
  if not @is_due_for_next(room) { return false }
  if @is_saved { return true }

  // A small flake goes without a save, so it would be lost to a window that had shrunk around it.
  if @crystal.reach <= expendable_rings { return @has_grown_to_edge }

  // After a save that's in doubt, to go on might lose the flake, or else save it twice.
  not @is_save_in_doubt
}

// Whether looping would go on, but for a save that's in doubt.
pub fn App.is_held_by_doubt(self, room: Size) -> Bool {
  @is_due_for_next(room) and @is_save_in_doubt and not @can_be_spared()
}

// Whether looping is on, and the flake is in view, unpaused and fully grown.
fn App.is_due_for_next(self, room: Size) -> Bool {
  @is_looping and not @is_paused and @album is none and @crystal.reach == room
}

pub fn App.restart_wait(edit self) { @wait_count += 1 }

// Begins looping's next speck, in this weather.
pub fn App.start_next(edit self, weather: Weather, seed: u64) {
  @weather = weather
  @question = none  // It was about the flake that's gone.
  @start_again(seed)
}

// Leaves the album, with this flake in place of the watcher's own. Its weather isn't owed a band.
pub fn App.open(edit self, take flake: SavedFlake) {
  claim identical(@crystal, (old flake).crystal) and @weather == (old flake).weather
  claim @is_paused and @is_saved and @band is :formed and @album is none
  claim @is_fast == old @is_fast and @shows_vapor == old @shows_vapor
  claim @is_looping == old @is_looping and not @has_grown_to_edge

  @crystal = take flake.crystal
  @weather = flake.weather
  @band = :formed
  @is_saved = true
  @is_save_in_doubt = false
  @last_save = none
  @is_from_file = true
  @has_grown_to_edge = false
  @is_paused = true
  @work = 0
  @album = none
  @notice = none  // News of a save was about the flake that's gone.
}
