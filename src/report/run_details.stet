// What a report says about the run itself.
import time
import unicode
import ../drift { Limits, PhasePlaces }

// What was compared, and when. A preview doesn't show its time.
pub data Run {
  at: Moment,
  baseline_name: Text,
  tonight_name: Text,
  limits: Limits,
  is_preview: Bool = false,
  phase_places: PhasePlaces? = none,  // Without it, the Flagged list shows every digit.
}

pub fn describe_run(run: Run) -> Text {
  Limits { phase, ratio } = run.limits
  clock = time.time_of_day(run.at)
  lines: [List<Text>] = [
    ["Compared at:", "{time.date(run.at)} {clock.hour.zero_pad(2)}:{clock.minute.zero_pad(2)} UTC"],
    ["Baseline:", run.baseline_name],
    ["Tonight:", run.tonight_name],
    ["Phase limit:", "{phase} degrees either way"],
    ["Amplitude limit:", "a factor of {ratio} up or down"],
  ]
  unicode.format_table(if run.is_preview { lines[1..] } else { lines }, [])
}
