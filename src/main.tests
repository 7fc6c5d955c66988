// Starts the real server on a simulated network, disk and clock, for the tests in scenes/.
import server/scenarios
import ./scenes/helpers { server_settings }

pub fn with_server(scene: fn()) { scenarios.run(main, settings: server_settings, scene) }

// Starts the server on a data folder that has these files.
pub fn with_data(saved: [(Str, [u8])], scene: fn()) {
  paths = saved.map(((name, _)) => "data/{name}")
  files = List.filled_by(paths.size, i => (paths[i][..], saved[i].1))
  scenarios.run(main, settings: server_settings, files: files, scene)
}
