// The program's state, and what time and the watcher can do to it. This module knows nothing about
// the screen, apart from how much room it's told that there is.
import ./album { Album }
import ./crystal { Crystal, gains_ice, keeps_ice, new_ice_records }
import ./flake { Flake }
import ./hex { Hex, center }
import ./save_format { SavedFlake }
import ./timers { Timers }
import ./weather { Nudge, Weather }

pub const tick_period = 100ms

// The ways that the watcher can give up a flake.
pub type Discard = start_again | open | quit

// What looping is doing about the flake. It's held where going on could lose one, or save it twice.
pub type LoopState =
  | idle               // it's off, or the flake is paused, behind the album or not fully grown
  | counting_down      // to the next flake
  | held_by_doubt      // a failed save may have left its file
  | held_by_shrinking  // the window shrank around a flake that's too small for looping to save

// The watcher's choices that stay as they are when one flake replaces another.
pub data Settings { is_fast: Bool = false, shows_vapor: Bool = false, is_looping: Bool = false }

pub type App {
  pub readonly flake: Flake,
  pub readonly weather: Weather = Weather {},
  pub settings: Settings = Settings {},
  pub is_paused: Bool = false,
  pub album: Album? = none,                // while it's shown, in place of the flake
  pub readonly question: Discard? = none,  // what the watcher is being asked to confirm
  pub notice: Text? = none,                // news for the watcher, which is cleared after a while
  pub page_turns: Size = 0,                // of the list of keys
  pub readonly ticks: Size = 0,            // leaving out those that were paused
  pub readonly timers: Timers = Timers.new(),
}

pub fn App.new(seed: u64) -> App { App { flake: Flake.speck(Weather {}, seed) } }

// Lets `tick_period` pass, in a window that has room for a flake of this reach.
pub fn App.tick(edit self, room: Size) {
  spec earlier = (old self).flake

  // No size of window costs the crystal any ice, and it never outgrows its window.
  claim keeps_ice(earlier.crystal, @flake.crystal)
  claim @flake.crystal.reach <= max(room, earlier.crystal.reach)
  claim every hex: Hex {
    if @flake.crystal.is_ice(hex) returns true { hex.ring() <= max(room, earlier.crystal.reach) }
  }

  claim if old @is_paused or old @album is not none { identical(self, old self) }

  // A flake with no room to grow just waits, with its frost and vapor as they were.
  claim if earlier.crystal.reach >= room { identical(@flake.crystal, earlier.crystal) }
  claim @weather == old @weather and new_ice_records(earlier.crystal, @flake.crystal, @weather)

  // An overdue band forms as soon as the flake can grow, and it takes new ice to form one. The one
  // exception is an opened flake whose hurry runs to its limit and freezes nothing.
  spec can_grow =
    not (old self).is_paused and (old self).album is none and earlier.crystal.reach < room
  claim if earlier.band is :overdue and can_grow {
    gains_ice(earlier.crystal, @flake.crystal)
      or (earlier.is_from_file and Flake.hurry called and Crystal.step.calls.size >= 300)
  }

  claim @flake.band
    == if gains_ice(earlier.crystal, @flake.crystal) { :formed } else { earlier.band }

  // A save holds the flake exactly until it gains ice.
  claim @flake.is_saved() == (earlier.is_saved() and not gains_ice(earlier.crystal, @flake.crystal))

  // A window that shrinks around the flake doesn't count as the flake growing to its edge.
  claim @flake.has_grown_to_edge
    == if @flake.crystal.reach > earlier.crystal.reach {
      @flake.crystal.reach == room
    } else {
      earlier.has_grown_to_edge
    }

  if @is_paused or @album is not none { return }
  @ticks += 1
  @flake.grow(@weather, room, @settings.is_fast)
}

pub fn App.nudge(edit self, nudge: Nudge) {
  claim identical(@flake.crystal, old @flake.crystal)

  // Every change is owed a band, and a nudge that changes nothing starts no hurry.
  claim if @weather == old @weather { identical(self, old self) } else { @flake.band is :pending }

  weather = @weather.nudged(nudge)
  if weather == @weather { return }
  @weather = weather
  @timers.restart(:hurry)
  @flake.owe_band()
}

// If the weather has left no band yet, the next tick that can grow the flake will make one.
pub fn App.hurry_band(edit self) { @flake.hurry_band() }

pub fn App.announce(edit self, take notice: Text) {
  @notice = notice
  @timers.restart(:notice)
}

pub fn App.mark_saved(edit self, name: Str) { @flake.mark_saved(name) }

pub fn App.mark_save_in_doubt(edit self) { @flake.mark_save_in_doubt() }

// Returns whether to go ahead. If that would lose unsaved work, it raises a question instead, even
// if that one is standing already, since a key that's held down repeats.
pub fn App.request(edit self, discard: Discard) -> Bool {
  claim result == (@flake.crystal.reach <= 3 or @flake.is_saved())
  claim if result { @question is none } else { @question == discard }

  if @flake.can_be_spared() {
    @question = none
    return true
  }

  @question = discard
  @timers.restart(:question)
  false
}

pub fn App.withdraw_question(edit self) { @question = none }

// Begins a new speck in the same weather.
pub fn App.start_again(edit self, seed: u64) {
  claim @weather == old @weather and @settings == old @settings
  claim not @is_paused
  claim not @flake.is_saved()
    and not @flake.is_from_file
    and not @flake.has_grown_to_edge
    and @flake.band is :formed
  claim @flake.crystal.reach == 0 and @flake.crystal.at(center) == :ice(@weather)

  @flake = Flake.speck(@weather, seed)
  @is_paused = false
}

// Where looping stands, in a window with this much room.
pub fn App.loop_state(self, room: Size) -> LoopState {
  is_running = not @is_paused and @album is none
  if not (@settings.is_looping and is_running and @flake.crystal.reach == room) { return :idle }
  if @flake.is_saved() { return :counting_down }
  if @flake.is_small() {
    return if @flake.has_grown_to_edge { :counting_down } else { :held_by_shrinking }
  }

  if @flake.saving.state is :in_doubt { :held_by_doubt } else { :counting_down }
}

// Has looping's ten seconds begin afresh.
pub fn App.restart_wait(edit self) { @timers.restart(:next_flake) }

// Begins looping's next speck, in this weather.
pub fn App.start_next(edit self, weather: Weather, seed: u64) {
  @weather = weather
  @question = none  // It was about the flake that's gone.
  @start_again(seed)
}

// Leaves the album, with this flake in place of the watcher's own. Its weather isn't owed a band.
pub fn App.open(edit self, take saved: SavedFlake) {
  claim identical(@flake.crystal, (old saved).crystal) and @weather == (old saved).weather
  claim @is_paused and @flake.is_saved() and @flake.band is :formed and @album is none
  claim @settings == old @settings
  claim not @flake.has_grown_to_edge

  @flake = Flake.from_file(take saved.crystal)
  @weather = saved.weather
  @is_paused = true
  @album = none
  @notice = none  // News of a save was about the flake that's gone.
}
