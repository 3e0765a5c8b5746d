// Decides which dots share a path in the file. A browser freezes if thousands of dots each have
// their own animations, so all the dots that change alike are drawn as one.
import ./dance { Frame }
import ./palette

// Dots that join together, leave together, and have the same color in each picture between.
pub type Troupe {
  pub readonly joins: Int,   // the first frame that they're in
  pub readonly leaves: Int,  // the one after their last, which may be beyond the end of the count
  routes: List<List<Int>>,
}

// A path has one width and one color at a time, so dots that join together have to agree on both of
// these to share it.
type Role { leaves: Int, colors: Text }

// Returns the troupes that are new in a frame.
pub fn joining(frames: [Frame], at: Int) -> List<Troupe> {
  dance.joining(frames, at)
    .map(dot => dance.route(frames, dot))
    .group_by(route => Role { leaves: at + route.size, colors: colors_along(frames[at..], route) })
    .map((role, routes) => Troupe { joins: at, leaves: role.leaves, routes })
}

fn colors_along(frames: [Frame], route: [Int]) -> Text {
  var colors = ""
  for step, seat in route { colors.add(palette.dot(frames[step].picture.scene, seat)) }
  colors
}

// Returns each of the dots' seats in a frame that they're in.
pub fn Troupe.seats(self, at: Int) -> List<Int> { @routes.map(route => route[at - @joins]) }
