// The file move.json, which the team writes.
import json { Json }
import settings

pub data Config is Json { statuses: Map<Text, Text>, authors: Map<Text, Text> }

pub fn load(folder: Path) -> Config { settings.json_file<Config>("{folder}/move.json") }
