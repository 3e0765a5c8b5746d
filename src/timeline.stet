// When things happen, and the SMIL elements that say so. Time is counted in beats: each picture
// rests, its dots travel, and they settle into the next one's outlines and colors.

const resting_beats = 5
const travel_beats = 4
const settling_beats = 1
const scene_beats = resting_beats + travel_beats + settling_beats

// The time from one picture to the next.
pub type Pace = Duration where it > 0s, "has to be more than 0s"

pub data Timeline { scene_count: Int, pace: Pace, repeats: Bool }

// These give the beats at which a scene's dots arrive, its rest starts, and its dots leave. `at` is
// its position in the count, from 0.
pub fn arrival(at: Int) -> Int { rest(at) - settling_beats }
pub fn rest(at: Int) -> Int { at * scene_beats }
pub fn departure(at: Int) -> Int { rest(at) + resting_beats }

// An attribute's values over time. It's steady between changes, and eases through each one.
pub type Track { attribute: Text, keys: List<Key> }
type Key { beat: Int, value: Text }

pub fn Track.new(attribute: Str, start: Str) -> Track {
  Track { attribute, keys: [Key { beat: 0, value: start }] }
}

pub fn Track.start(self) -> Str { @keys[0].value }

fn Track.latest(self) -> read Key { @keys[@keys.size - 1] }

pub fn Track.change(edit self, from_beat: Int, to_beat: Int, value: Str) {
  require @latest().beat < from_beat < to_beat

  if value == @latest().value { return }
  @keys.push(Key { beat: from_beat, value: @latest().value })
  @keys.push(Key { beat: to_beat, value })
}

// Returns the element that plays a track, or "" if the track never changes.
pub fn Timeline.animation(self, track: Track) -> Text {
  if track.keys.size == 1 { return "" }

  beats = departure(@scene_count - 1)
  keys = track.keys + [Key { beat: beats, value: track.latest().value }]
  places = "{beats}".size + 2  // This gives each time to a hundredth of a beat.
  times = keys.map(key => short_decimal(F64(key.beat) / F64(beats), places)).join(";")
  values = keys.map(key => key.value).join(";")
  splines = List.filled(keys.size - 1, ".5 0 .5 1").join(";")
  seconds = short_decimal(@pace.float_seconds() * F64(beats) / F64(scene_beats), 7)

  ending = if @repeats { `repeatCount="indefinite"` } else { `fill="freeze"` }
  """
    <animate attributeName="{track.attribute}" dur="{seconds}s" {ending} calcMode="spline" keyTimes="{times}" keySplines="{splines}" values="{values}"/>
    """
}

fn short_decimal(number: F64, places: Int) -> Text {
  number.to_fixed(places).without_trailing_zeros()
}
