// Reads the JSON files that the tuner saves.
import io
import json { Json }

// A damaged file is never treated as empty, since that would forget what the quotas have counted.
pub data Damaged { message: LogLine }

Damaged is Shown {
  fn text(self) -> LogLine { @message }
}

pub fn decode<T: Json + Owned>(file: Path, bytes: [u8]) -> T {
  json.decode_saved<T>(bytes) catch e {
    fail Damaged { message: "{file.display()} is damaged: {e}" }
  }
}

// Returns none if there's no such file.
pub fn load<T: Json + Owned>(file: Path) -> T? {
  bytes = io.read(file) catch io.Error { reason: :missing, .. } { return none }
  decode<T>(file, bytes)
}
