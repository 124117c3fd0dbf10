// The command line.
import cli

// Names and counts the butterflies in a walk's photographs.
pub data Options {
  setup: cli.File?,  // the folder with settings.json, species.csv and path.csv (default: setup)
  command: Command,
}

pub type Command =
  | count(walk: cli.File, Count)  // count the sightings in a folder of photographs
  // record your own answer, or with --by an expert's: a name, "not a butterfly" or "unsure"
  | answer(walk: cli.File, photo: Text, name: Words, Answer)
  // make a photograph and those after it a sighting of their own
  | split(walk: cli.File, photo: Text)
  | join(walk: cli.File, photo: Text, other: Text)  // make two photographs' sightings one
  | undo(walk: cli.File)                            // take back the latest split or join

pub type Words = List<Text> where it.size > 0

pub data Count {
  within: Duration = 2h,  // stop asking the identifiers after this long, such as 90m
}

pub data Answer {
  expert: Name?,  // the expert who gave the answer (leave it off for your own)
}

pub type Name = Text where not it.is_blank(), "can't be blank"

pub Answer is cli.Cli { expert as "--by EXPERT" }
pub Count is cli.Cli { within as "--within TIME" }
pub Options is cli.Cli { setup as "--setup FOLDER", command as "COMMAND" }

pub fn Options.setup_folder(self) -> Path { @setup?.path() else "setup" }

pub fn Command.walk_folder(self) -> Path {
  match self {
    :count(walk, _) | :answer(walk, _, _, _) | :split(walk, _) | :join(walk, _, _) | :undo(walk) =>
      walk.path()
  }
}

// Only `count` asks the identifiers. The other commands make do with the saved replies.
pub fn Command.time_for_asking(self) -> Duration {
  if self is :count(_, counting) { counting.within } else { 0s }
}
