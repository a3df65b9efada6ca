// Starts the real main on a simulated machine, for the tests in src/scenes.
import server/scenarios { peer_address }

// Each of the variables is written as "NAME=value".
pub fn with_settings(variables: [Str], story: fn()) {
  scenarios.run(main, autostart: false, settings: variables, story)
}

pub fn with_servers(story: fn()) {
  with_settings(
    ["FORECAST_URL={peer_address("forecast")}", "ROADS_URL={peer_address("roads")}"],
    story,
  )
}
