// When each beat of a script is played, counting from the start of the animation.
import ./script { Beat, Script, Stroke }

// The caption comes up this long before the beat's first stroke, and stays after its last.
pub const lead_in = 900ms
const lead_out = 700ms

const pause_length = 5s
const reading_time_per_character = 55ms

// How long a stroke has before the next begins. The animations in style.html are made to fit.
pub fn stroke_time(stroke: Stroke) -> Duration {
  match stroke {
    :write(figure) if figure.from is not none => 1500ms
    :write(figure) if figure.ink is :printed => 120ms
    :write(_) | :cross_out(_, _) | :rule_under(_) | :bracket(_) => 350ms
    :break_ten(_, _) => 3000ms
    :box_answer(_) => 600ms
  }
}

fn beat_time(beat: Beat) -> Duration {
  var drawing = lead_in + lead_out
  for stroke in beat.strokes { drawing += stroke_time(stroke) }
  max(drawing, reading_time_per_character * beat.caption.char_count())
}

// Plays beats one after another from `now`, and returns when each starts.
fn play(beats: [Beat], edit now: Duration) -> List<Duration> {
  var starts = List<Duration>()
  for beat in beats {
    starts.push(now)
    now += beat_time(beat)
  }

  starts
}

// When each beat starts, for a working that's shown by itself.
pub fn alone(paper: Script) -> List<Duration> {
  var now = 0ms
  play(paper.beats, edit now)
}

// When each beat of two workings starts. Nothing is drawn from `pause_start` to `pause_end`.
pub data Comparison {
  correct: List<Duration>,
  pupil: List<Duration>,
  pause_start: Duration,
  pause_end: Duration,
  pupil_end: Duration,
  end: Duration,
}

// The workings keep in step up to and including the beat in which they part, and then pause. Nobody
// can follow two different workings at once, so the pupil's then finishes before the correct one.
pub fn side_by_side(correct: Script, pupil: Script, parting: Size) -> Comparison {
  var now = 0ms, together = List<Duration>()
  for at in 0..=parting {
    together.push(now)
    now += max(beat_time(correct.beats[at]), beat_time(pupil.beats[at]))
  }

  pause_start = now
  now += pause_length
  pause_end = now
  pupil_rest = play(pupil.beats[parting + 1..], edit now)
  pupil_end = now
  correct_rest = play(correct.beats[parting + 1..], edit now)
  Comparison {
    correct: together + correct_rest,
    pupil: together + pupil_rest,
    pause_start,
    pause_end,
    pupil_end,
    end: now,
  }
}
