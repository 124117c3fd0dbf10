// Reads the files that stay the same from week to week.
import cli
import io
import json { Json }
import settings
import system
import url
import web
import client/credential_file
import ./checklist { Checklist }
import ./consensus { Threshold, min_voters }
import ./identifier { Identifier }
import ./mistake { Mistake }
import ./options { Options }
import ./route { Route }

pub type Positive = Size where it >= 1

// It's also the name of a file, on a disk that may ignore case.
type ServiceName = Text
  where not it.is_empty() and it.bytes.all(byte => byte is 'a'..='z' | '0'..='9' | '-'),
    "must have only lower-case letters, digits and hyphens"

pub data Service {
  name: ServiceName,
  url: system.Setting,
  at_once: Positive = 2,
  timeout_seconds: Positive = 120,
}

pub data Settings {
  identifiers: List<Service>,
  support_percent: Threshold = 70,
  max_pause_seconds: Size = 10,
  max_pictures: Positive = 3,
  max_questions: Size = 5,
  max_meters_from_path: Size = 100,
}

Settings is Json

pub data Setup {
  settings: Settings,
  identifiers: List<Identifier>,
  checklist: Checklist,
  route: Route,
}

pub fn load(folder: Path, walk_folder: Path) -> Setup {
  // Each service in settings.json is one identifier, with a name of its own.
  claim if succeeds { result.identifiers.size == result.settings.identifiers.size }
  claim if succeeds {
    every i, later in result.identifiers {
      every earlier in result.identifiers[..i] { earlier.name != later.name }
    }
  }

  chosen = settings.load(() => {
    settings.read_json<Settings>("{cli.given<Options>().setup_folder()}/settings.json")
  }) catch e {
    fail Mistake { message: "{e}" }
  }

  species = checklist.parse(io.read_text("{folder}/species.csv")) catch e {
    fail Mistake { message: "species.csv: {e}" }
  }

  check_services(chosen.identifiers)
  var identifiers = List<Identifier>()
  for at, service in chosen.identifiers {
    invariant identifiers.size == at
      and every i in 0..at { identifiers[i].name == chosen.identifiers[i].name }

    identifiers.push(connect(service, folder))
  }

  Setup {
    settings: chosen,
    identifiers,
    checklist: species,
    route: load_route(folder, walk_folder, chosen),
  }
}

// A service that's listed twice could outvote the others by itself.
fn check_services(services: [Service]) {
  // Replies are saved under the name, so two that shared one would share their replies.
  claim if succeeds {
    services.size >= 2 and every i, later in services {
      every earlier in services[..i] { earlier.name != later.name }
    }
  }

  if services.size < min_voters {
    fail Mistake { message: "settings.json: at least {min_voters} identifiers are needed" }
  }

  for index, service in services {
    if services[..index].any(
      earlier => earlier.name == service.name or earlier.endpoint() == service.endpoint()
    ) {
      fail Mistake { message: "settings.json: {service.name} repeats an earlier name or url" }
    }
  }
}

// The url without the parts that seldom lead to another service: its scheme, a standard port, the
// case of its host and a final slash.
fn Service.endpoint(self) -> Text {
  parts = url.parse(@url) else return "{@url}"
  port = if parts.port is some(number) and number is not (80 | 443) { ":{number}" } else { "" }
  "{parts.normalized_host() else parts.raw_host else ""}{port}{parts.path.trim_suffix("/")}?{parts.query else ""}"
}

fn connect(service: Service, folder: Path) -> Identifier {
  claim if succeeds { result.name == service.name }

  address = settings.parse_url(service.url)
    else fail Mistake { message: "settings.json: the url of {service.name} isn't valid" }

  key_file: Path = "{folder}/keys/{service.name}"
  auth: web.Auth? = if io.exists(key_file) {
    credential_file.read(key_file, address, :bearer) catch e {
      fail Mistake { message: "keys/{service.name}: {e.operator_message()}" }
    }
  } else {
    none
  }

  api = web.Client {
    site: web.site(address),
    auth,
    timeout: Duration.from_seconds(service.timeout_seconds),
    retry: web.Retry { max_attempts: 3, first_delay: 2s, max_delay: 30s },
  }

  Identifier { name: service.name, at_once: service.at_once, api }
}

fn load_route(folder: Path, walk_folder: Path, chosen: Settings) -> Route {
  times: Path = "{walk_folder}/times.csv"
  if io.exists(times) {
    return route.parse_times(io.read_text(times)) catch e {
      fail Mistake { message: "times.csv: {e}" }
    }
  }

  route.parse_path(io.read_text("{folder}/path.csv"), chosen.max_meters_from_path) catch e {
    fail Mistake { message: "path.csv: {e}" }
  }
}
