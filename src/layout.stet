// Where the dimmer keeps the files that it writes, within its folder.

pub fn state(folder: Path) -> Path { "{folder}/state" }

// With the slash, a lock is taken on the folder itself.
pub fn turn_lock(folder: Path) -> Path { "{state(folder)}/" }

pub fn switches(folder: Path) -> Path { "{state(folder)}/switches.json" }

pub fn journal(folder: Path) -> Path { "{state(folder)}/journal.log" }

pub fn inner_lock(folder: Path) -> Path { "{state(folder)}/run.lock" }

pub fn outer_lock(folder: Path) -> Path { "{folder}/run.lock" }
