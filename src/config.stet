// The file move.json, which the team writes.
import error
import json { Json }
import settings
import system
import ./numbers { Numbers }
import ./sites { Sites }
import ./wording { Wording }

type Name = Text where not it.is_empty(), "can't be empty"

type Seconds = Int where it >= 0

pub data Config is Json {
  name: Name,  // of the old tracker, which tells its copies from any other tracker's
  statuses: Map<Text, Text>,
  authors: Map<Text, Text>,
  settle_seconds: Seconds = 60,
  links: Sites? = none,
  names: Bool = false,
}

// The longest that the new tracker can take to act on a request.
pub fn Config.settle(self) -> Duration {
  // It's the team's own time. Only one of over 30,000 years may be cut short.
  claim result.seconds() == @settle_seconds
    or 1_000_000_000_000 <= result.seconds() < @settle_seconds

  Duration.from_seconds(@settle_seconds)
}

// How texts should read, once these numbers are known.
pub fn Config.wording(self, numbers: Numbers) -> Wording {
  claim identical(result.numbers, numbers) and result.links == @links
  claim if result.names is some(entries) {
    @names and identical(entries, @authors)
  } else {
    not @names
  }

  Wording { numbers, links: @links, names: if @names { some(@authors) } else { none } }
}

pub fn load(folder: Path) -> Config {
  config = settings.json_file<Config>("{folder}/move.json")
  if config.links?.mistake() is some(mistake) {
    fail error.other("move.json: {system.unquoted_line(mistake)}")
  }

  config
}
