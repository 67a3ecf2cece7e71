// The commands and their options. The comments on them are what --help prints.
import cli
import time { Date }
import ./network { MinQuality, Percent, Tolerance }
import ./plan { Budget }

// Chooses which radar dates to compare next, and reports how the ground has moved.
pub type Command =
  | init(network: cli.File)               // start a new network file
  | run(network: cli.File, RunOptions)    // record what's new, and order the next pairs
  | show(network: cli.File, ShowOptions)  // print the report, and change nothing
  | rate(network: cli.File, RateOptions)  // print the movement in mm a year, and change nothing

pub data RunOptions {
  budget: Budget,            // the most pairs that this run may order
  dates: cli.File?,          // new image dates, one on each line
  results: cli.File?,        // finished comparisons, as CSV: first,second,quality,movement_mm
  corrections: cli.File?,    // results that replace those of finished pairs, in the same form
  set_aside: cli.File?,      // dates or pairs to take out of use, one on each line
  restore: cli.File?,        // dates or pairs to bring back, one on each line
  min_quality: MinQuality?,  // the lowest quality that works (0.3 at first, and remembered)
  tolerance: Tolerance?,     // how many mm a triangle may be off (5 at first, and remembered)
  // order no pair that's less than N% likely to work (0 at first, and remembered)
  min_chance: Percent?,
  json: Bool,  // print the report as JSON
}

pub data ShowOptions {
  json: Bool,  // print the report as JSON
}

pub data RateOptions {
  from: Date?,  // leave out the dates before this one
  to: Date?,    // leave out the dates after this one
  json: Bool,   // print the rate as JSON
} where are_in_order(from, to), "--from is later than --to"

fn are_in_order(from: Date?, to: Date?) -> Bool {
  not (from is some(first) and to is some(last) and first > last)
}

pub Command is cli.Cli

pub fn Command.network_file(self) -> read cli.File {
  match self {
    :init(file) | :run(file, _) | :show(file, _) | :rate(file, _) => file
  }
}
