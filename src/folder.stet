// The lab's folder on the disk.
import io
import json
import ./lab { Lab }

// Creates the folder if it's missing. Two copies of the program would overwrite each other's work,
// so this keeps others out for as long as the result is held.
pub fn open(root: Path) -> io.Lock {
  io.make_folders(root)
  io.lock("{root}/", 0s)
}

pub fn load(root: Path) -> Lab {
  saved = io.read("{root}/lab.json") catch io.Error { reason: :missing, .. } { return Lab.new() }
  json.decode_saved<Lab>(saved)
}

pub fn save(root: Path, current: Lab) { io.save("{root}/lab.json", json.encode(current)) }
