// The system that the student installs their keyboard on.
import storage
import ../install/files { System }
import ../install/names { Name }
import ./setup

// This is apart from the other choices, so that no link or lesson carries it or changes it.
live picked = storage.slot("accent-keyboard-system", System.windows)

pub live system = @picked.value

pub live name = Name {
  keyboard: setup.keyboard,
  language: setup.chosen.language,
  method: setup.method,
}

pub fn pick(choice: System) { @picked.set(choice) }

// A browser may add an ending of its own to a file that it takes for text or XML.
pub fn download() {
  bytes = @system.file(@name, setup.current) else return
  Files.download(Files.from_bytes(@system.file_name(@name), "application/octet-stream", bytes))
}
