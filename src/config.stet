// The file move.json, which the team writes.
import json { Json }
import settings

type Name = Text where not it.is_empty(), "can't be empty"

pub data Config is Json {
  name: Name,  // of the old tracker, which tells its copies from any other tracker's
  statuses: Map<Text, Text>,
  authors: Map<Text, Text>,
}

pub fn load(folder: Path) -> Config { settings.json_file<Config>("{folder}/move.json") }
