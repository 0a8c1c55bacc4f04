// Checks that two ways to say a thing send her the same way, from anywhere in the sample town.
import ../../geometry { Pose }
import ../../meaning { Question }
import ../../visit { Visit }
import ./samples { all_poses, sample_town }
import ./visits { corrections_in, say }

pub data Outcome { pose: Pose, question: Question?, is_corrected: Bool }

// She hears no more of the lines once she has arrived.
pub fn outcome(start: Pose, lines: [Str]) -> Outcome {
  var visit = Visit.new(sample_town(), start)
  for line in lines {
    if visit.status is not :arrived { say(edit visit, line) }
  }

  Outcome {
    pose: visit.pose,
    question: visit.status.question(),
    is_corrected: not corrections_in(visit).is_empty(),
  }
}

pub fn check_same(line: Str, plainer: Str) {
  for start in all_poses(sample_town()) {
    if outcome(start, [line]) != outcome(start, [plainer]) {
      panic("from {start}, {line} isn't the same as {plainer}")
    }
  }
}
