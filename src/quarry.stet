// The site that comes with the program.
import ./site { Site }
import ./site_file

pub const source: Str = embed "quarry.txt"

pub fn load() -> Site {
  site_file.parse(source) catch e { panic("the built-in site has a mistake: {e.message}") }
}
