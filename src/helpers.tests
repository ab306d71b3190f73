// Helpers that the tests of several modules share.
import ./home_path { HomePath }

pub fn at(text: Str) -> HomePath { home_path.parse(text) else panic("a test's path is valid") }
