// Reads the browser's text, which may have been damaged.
import json
import ./notes { Notes }

pub fn read_notes(text: Str) -> Notes { json.try_decode<Notes>(text) else Notes {} }
