// When each beat of a script is played, counting from the start of the animation.
import ./script { Beat, Script, Stroke }

// The caption comes up this long before the beat's first stroke, and stays after its last.
pub const lead_in = 900ms
const lead_out = 700ms

const pause_length = 5s
const reading_time_per_character = 55ms

// How long a stroke has before the next begins. The animations in style.html are made to fit.
pub fn stroke_time(stroke: Stroke) -> Duration {
  match stroke {
    :write(figure) if figure.from is not none => 1500ms
    :write(figure) if figure.ink is :printed => 120ms
    :write(_) | :cross_out(_, _) | :rule_under(_) | :bracket(_) => 350ms
    :break_ten(_, _) => 3000ms
    :box_answer(_) => 600ms
  }
}

fn beat_time(beat: Beat) -> Duration {
  claim result > 0ms

  var drawing = lead_in + lead_out
  for stroke in beat.strokes { drawing += stroke_time(stroke) }

  max(drawing, reading_time_per_character * beat.caption.char_count())
}

// Plays beats one after another from `now`, and returns when each starts.
fn play(beats: [Beat], edit now: Duration) -> List<Duration> {
  claim result.size == beats.size and now >= old now
  claim every start in result { old now <= start <= now }

  var starts = List<Duration>()
  for beat in beats {
    starts.push(now)
    now += beat_time(beat)
  }

  starts
}

// When each beat starts, for a working that's shown by itself.
pub fn alone(paper: Script) -> List<Duration> {
  var now = 0ms
  play(paper.beats, edit now)
}

// When each beat of two workings starts. Nothing is drawn from `pause_start` to `pause_end`.
pub data Comparison {
  correct: List<Duration>,
  pupil: List<Duration>,
  pause_start: Duration,
  pause_end: Duration,
  pupil_end: Duration,
  end: Duration,
}

// Both workings have finished every beat up to `parting` when the pause starts, and neither starts
// another until it ends.
pub spec fn Comparison.pauses_after(self, parting: Int, correct: Script, pupil: Script) -> Bool {
  if @correct.size != correct.beats.size or @pupil.size != pupil.beats.size { return false }
  if not 0 <= parting < min(@correct.size, @pupil.size) { return false }
  are_in_step = every at in 0..=parting {
    @correct[at] == @pupil[at] and @correct[at] + shared_time(correct, pupil, at) <= @pause_start
  }

  are_in_step
    and @pause_start == @correct[parting] + shared_time(correct, pupil, parting)
    and @pause_end == @pause_start + 5s
    and (every at in parting + 1..@correct.size { @correct[at] >= @pause_end })
    and (every at in parting + 1..@pupil.size { @pupil[at] >= @pause_end })
}

spec fn shared_time(a: Script, b: Script, at: Int) -> Duration {
  require 0 <= at < min(a.beats.size, b.beats.size)

  max(beat_time(a.beats[at]), beat_time(b.beats[at]))
}

// The workings keep in step up to and including the beat in which they part, and then pause. Nobody
// can follow two different workings at once, so the pupil's then finishes before the correct one.
pub fn side_by_side(correct: Script, pupil: Script, parting: Size) -> Comparison {
  claim result.pauses_after(parting, correct, pupil)

  var now = 0ms, together = List<Duration>()
  for at in 0..parting + 1 {
    invariant together.size == at and at <= min(correct.beats.size, pupil.beats.size)
    invariant every done, start in together { start + shared_time(correct, pupil, done) <= now }
    invariant if at > 0 {
      now == together[at - 1] + shared_time(correct, pupil, at - 1)
    }

    together.push(now)
    now += max(beat_time(correct.beats[at]), beat_time(pupil.beats[at]))
  }

  pause_start = now
  now += pause_length
  pause_end = now
  pupil_rest = play(pupil.beats[parting + 1..], edit now)
  pupil_end = now
  correct_rest = play(correct.beats[parting + 1..], edit now)
  Comparison {
    correct: together + correct_rest,
    pupil: together + pupil_rest,
    pause_start,
    pause_end,
    pupil_end,
    end: now,
  }
}
