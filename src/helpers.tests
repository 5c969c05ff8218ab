// Random numbers, courses and rows that the modules' tests share.
import random { Rng }
import ./course { Course, Post }
import ./gap { Gap }
import ./leg { legs_of }
import ./options { Options }
import ./outline { Outline }
import ./split { split }
import ./track { Track }

pub fn between(edit rng: Rng, low: F64, high: F64) -> F64 { low + (high - low) * rng.float() }

pub fn tracks_of(path: Outline, corner_angle: F64, tolerance: F64, depth: F64) -> List<Track> {
  trail = split(path, corner_angle, tolerance) else return []
  legs_of(trail, trail.corners, [], depth, Options { tolerance }).map(leg => leg.track)
}

// Two straight legs, with a quarter circle between them.
pub fn hem(first: F64, radius: F64, second: F64) -> Track {
  bend = Outline.at(0, 0).line_to(first, 0).arc_about(first, radius, 90)
  tracks_of(bend.line_to(first + radius, radius + second), 25, 0.01, 0)[0]
}

pub fn course_on(track: Track, is_symmetric: Bool = false) -> Course {
  Course { track, from: 0, to: track.length(), options: Options { is_symmetric } }
}

// Beads of 24 between the row's two ends, all still at its start.
pub fn beads(course: Course, count: Size) -> List<Post> {
  [course.post(0, 0)] + List.filled(count, course.post(24, 0)) + [course.post(0, course.row_end())]
}

pub fn threads(count: Size, least: F64 = 3.2, most: F64 = 5) -> List<Gap> {
  List.filled(count, Gap { span: Options {}.span(least, 4, most) })
}

// Lists the length of each gap on one half.
pub fn drawn(posts: [Post], half: Int = 0) -> List<F64> {
  List.filled_by(posts.size - 1, i => posts[i + 1].start(half) - posts[i].end(half))
}
