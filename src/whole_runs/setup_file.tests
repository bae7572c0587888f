// Builds a setup file field by field. It may have mistakes, and what isn't set is left out, so that
// the planner's own defaults apply.
import json { Json }
import server/scenarios { write_file }
import ../setup { Setup }

pub type SetupFile { tree: json.Tree }

// Returns the usual setup, whose limit is the fake server's usual one.
pub fn setup_for(targets: [Str], budget: Int = 50) -> SetupFile {
  SetupFile { tree: json.from_members([]) }
    .set("site.latitude", 31.96)
    .set("site.longitude", -111.6)
    .set("limits.max_airmass", 2)
    .set("limits.min_moon_separation", 30)
    .set("targets", targets.map(name => Text(name)))
    .with_server_limit(3, 60)
    .set("server.budget", budget)
}

pub fn SetupFile.of(setup: Setup) -> SetupFile { SetupFile { tree: tree_of(setup) } }

// Adds or replaces a field, such as "limits.max_airmass".
pub fn SetupFile.set<T: Json>(self, field: Str, value: T) -> SetupFile {
  var tree = @tree
  expect tree.put_at(field.split('.').list(), tree_of(value))
  SetupFile { tree }
}

pub fn SetupFile.with_server_limit(self, max_requests: Int, window_seconds: Int) -> SetupFile {
  @set("server.max_requests", max_requests).set("server.window_seconds", window_seconds)
}

// Gives the last entry with this name the length of its block.
pub fn SetupFile.with_minutes(self, name: Str, minutes: Int) -> SetupFile {
  entries = @tree.list_at("targets") else panic("a setup has targets")
  at = entries.find_last_where(entry => entry.as_text() == name) else panic("that's a target")
  @set("targets.{at}", json.object().put("name", name).put("minutes", minutes).finish_raw())
}

// Each obstacle is its two azimuths and its altitude.
pub fn SetupFile.with_horizon(self, obstacles: [(F64, F64, F64)]) -> SetupFile {
  horizon = obstacles.map(((from, to, top)) => {
    json.object().put("from_azimuth", from).put("to_azimuth", to).put("altitude", top).finish_raw()
  })

  @set("limits.horizon", horizon)
}

pub fn SetupFile.write(self, name: Str = "setup.json") { write_file(name, @tree.json()) }

fn tree_of<T: Json>(value: T) -> json.Tree {
  json.Tree.read_json(json.encode(value)) else panic("that's JSON")
}
