// Runs the real main on a simulated network and clock. The tests that use it are in scenes/, with a
// file for each subject.
import server/scenarios

const arguments: [Str] = ["--listen", "127.0.0.1:8090"]

pub fn with_server(scene: fn()) { scenarios.run(main, settings: arguments, scene) }

// Work takes no time in a scene. So that no fit can end at once, this server's only helper is taken
// for its first ten seconds.
pub fn with_busy_server(scene: fn()) { scenarios.run(busy_main, settings: arguments, scene) }

fn busy_main() -> u8 {
  with Helpers = semaphore.Semaphore.new(1) {
    tasks.all(serve, () => { _ = semaphore.with_permit(Helpers, () => tasks.sleep(10s)) }) catch e {
      panic("{e}")
    }
  }

  0
}
