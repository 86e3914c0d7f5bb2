import time
import ./reading { Reading }
import ./reported
import ./sample { Sample }

// Reads results that are separated by spaces, as in "<1 2 3". A ? is a rejected one.
pub fn series(text: Str) -> List<Reading> {
  text.words().map(word => {
    if word == "?" { return Reading.rejected }
    reported.parse(word)?.at_face_value() else panic("{word} isn't a result")
  })
}

// A reading with few possible values, so that generated series have many ties.
pub data Small { value: SmallValue, is_detected: Bool }
pub type SmallValue = Int where 1 <= it <= 5

pub fn Small.reading(self) -> Reading {
  if @is_detected { :detected(F64(@value)) } else { :below(F64(@value)) }
}

// None stands for a rejected reading.
pub fn or_rejected(small: Small?) -> Reading { small?.reading() else :rejected }

pub type Laboratory = unchanged | improves_once | improves_steadily | worsens | improves_briefly

// The true concentrations are spread evenly from 1 to 100.
fn Laboratory.detection_limit(self, progress: F64) -> F64 {
  match self {
    :unchanged => 30.0
    :improves_once => if progress < 0.5 { 70.0 } else { 1.0 }
    :improves_steadily => 90.0 - 89.0 * progress
    :worsens => 1.0 + 89.0 * progress
    :improves_briefly => if 0.2 < progress < 0.5 { 1.0 } else { 60.0 }
  }
}

// Returns what it reports of a sample, at this fraction of the way through the record.
pub fn Laboratory.measure(self, truth: F64, progress: F64) -> Reading {
  limit = @detection_limit(progress)
  if truth < limit { :below(limit) } else { :detected(truth) }
}

// Returns a sample that has this reading.
pub fn on_day(day: Int, reading: Reading) -> Sample {
  date = time.Date.of(2020, 1, day) else panic("a day in January")
  match reading {
    :detected(value) => Sample { date, reported: :detected(value) }
    :below(detection_limit) => Sample { date, reported: :below(detection_limit) }
    :rejected => Sample { date, reported: :empty, qualifier: :rejected }
  }
}

pub fn on_days(days: [Int], results: Str) -> List<Sample> {
  readings = series(results)
  List.filled_by(days.size, at => on_day(days[at], readings[at]))
}

// Gives each of the dates from 1 on the results in one of these groups.
pub fn in_groups(groups: [Str]) -> List<Sample> {
  var samples = List<Sample>()
  for at, group in groups {
    samples.append(series(group).map(reading => on_day(at + 1, reading)))
  }

  samples
}

pub fn reject(sample: Sample) -> Sample { Sample { ..sample, qualifier: :rejected } }

pub fn estimate(sample: Sample) -> Sample { Sample { ..sample, qualifier: :estimated } }
