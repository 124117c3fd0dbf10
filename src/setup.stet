// Reads the files that stay the same from week to week.
import cli
import io
import json { Json }
import settings
import ./checklist { Checklist }
import ./consensus { Threshold }
import ./options { Options }
import ./route { Route }

pub type Positive = Size where it >= 1

pub data Settings {
  support_percent: Threshold = 70,
  max_pause_seconds: Size = 10,
  max_pictures: Positive = 3,
  max_questions: Size = 5,
  max_meters_from_path: Size = 100,
}

Settings is Json

pub data Setup { settings: Settings, checklist: Checklist, route: Route }

// A mistake in what the user supplied, in words for them.
pub data Mistake { message: Text }

pub Mistake is Shown {
  fn text(self) -> Text { @message }
}

pub fn load(folder: Path, walk_folder: Path) -> Setup {
  chosen = settings.load(() => {
    settings.read_json<Settings>("{cli.given<Options>().setup_folder()}/settings.json")
  }) catch e {
    fail Mistake { message: "{e}" }
  }

  species = checklist.parse(io.read_text("{folder}/species.csv")) catch e {
    fail Mistake { message: "species.csv: {e}" }
  }

  Setup { settings: chosen, checklist: species, route: load_route(folder, walk_folder, chosen) }
}

fn load_route(folder: Path, walk_folder: Path, chosen: Settings) -> Route {
  times: Path = "{walk_folder}/times.csv"
  if io.exists(times) {
    return route.parse_times(io.read_text(times)) catch e {
      fail Mistake { message: "times.csv: {e}" }
    }
  }

  route.parse_path(io.read_text("{folder}/path.csv"), chosen.max_meters_from_path) catch e {
    fail Mistake { message: "path.csv: {e}" }
  }
}
