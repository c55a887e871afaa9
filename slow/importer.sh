#!/bin/sh
# Checks that a program which imports the package can rely on its rules, and prove that it ends
# without a panic. An importer proves the package's claims again, in a stricter way, so this can fail
# when the package's own proof passes. Run it from the project's top. It takes a few minutes.
set -e
package=$PWD
program=$(mktemp -d)
trap 'rm -rf "$program"' EXIT
cd "$program"
stet new . tool empty
rm -rf src/main.tests test
stet add "$package" ui/multislider
cat > src/main.stet <<'END'
import ui/multislider { Event, Point, Rules, Slider, Stops, Track }

fn send(edit slider: Slider, event: Event) {
  claim slider.rules.allows(slider.values)

  _ = slider.handle(event)
}

fn main() {
  claim terminates
  claim never panics except ["deep recursion"]  // Big integers multiply and divide by halves.

  rules = Rules { stops: Stops.listed([0, 10, 25, 100]), min_gap: 10, meeting: :push }
  var slider = Slider(rules, [0, 25], Track { length: 400.0 })
  send(edit slider, :press(Point { x: 80.0 }))
  slider.focus_span(0, 1)
  slider.focus_thumb(1)
  slider.set_values([10])
  _ = slider.add_thumb(90)
  _ = slider.type_value(0, 20)
  _ = slider.spread_thumbs()
  _ = slider.remove_thumb(1)
  _ = slider.positions()
}
END
stet prove --thorough
