// The shapes of Roman capitals, as the lines that a graver follows. A capital's top is at 0, and
// its foot is at `height`.
import math { pi }
import shading { Vec2, Vec3, cos, direction, mix, saturate, vec2, vec3 }

pub const height: F32 = 20

// `weight` runs from 0 for a hairline to 1 for a full stem.
pub data Line { from: Vec2, to: Vec2, weight: F32 }

// The lines of A to Z or &.
pub fn lines_of(capital: u8) -> List<Line> {
  match capital {
    'A' => thin(0, 20, 7, 0) + thick(7.4, 0, 14.5, 20) + bar(2.5, 12, 13.5) + serifs([], [0, 14.5])
    'B' => spine() + bowl(0, 9.3, 9.3) + bowl(9.3, 20, 10.8)
    'C' => arc(9, 10, 9, 10, 42, 312) + thin(15.2, 0.8, 15.6, 5.6)
    'D' => spine() + bowl(0, 20, 14.5)
    'E' => spine() + top_arm(10.5) + middle_arm() + bottom_arm(11)
    'F' => spine() + top_arm(10.5) + middle_arm()
    'G' => arc(9, 10, 9, 10, 50, 312)
      + thin(15.2, 0.8, 15.6, 5.4)
      + thick(15, 12.4, 15, 16.8)
      + serif(15, 11.5)
    'H' => stem(0) + stem(12.5) + bar(0, 12.5, 9.7) + serifs([0, 12.5], [0, 12.5])
    'I' => spine()
    'J' => thick(7, 0, 7, 13)
      + serif(7, 0)
      + curve([(7, 13, 1), (6.2, 17.8, 0.6), (3, 20, 0), (0.3, 18.9, 0), (-0.3, 16.6, 0.8)])
    'K' => stem(0) + thin(12, 0, 0.5, 11.5) + thick(4, 8.8, 12.8, 20) + serifs([0, 12], [0, 12.8])
    'L' => spine() + bottom_arm(11)
    'M' => thin(0, 0, 0, 20)
      + thick(0.8, 0, 8.4, 20)
      + thin(8.8, 20, 16.4, 0)
      + stem(17)
      + bar(-3.2, 0.8, 0)
      + bar(16.4, 20.2, 0)
      + serifs([], [0, 17])
    'N' => thin(0, 0, 0, 20)
      + thick(0.6, 0, 12.2, 20)
      + thin(13, 0, 13, 20)
      + bar(-3.2, 0.6, 0)
      + serifs([13], [0])
    'O' => arc(8.6, 10, 8.6, 10, 0, 360)
    'P' => spine() + bowl(0, 11, 10.3)
    'Q' => lines_of('O') + curve([(6.5, 15, 0), (9.5, 17, 0.5), (13, 21, 0.8), (17.5, 22.5, 0)])
    'R' => spine() + bowl(0, 10.3, 10) + thick(5.2, 11.2, 11.6, 20) + bar(11.6, 15, 20)
    'S' => curve(winding) + thin(10.2, 0.6, 10.4, 5) + thin(0, 14.6, 0.2, 19.4)
    'T' => stem(7.5) + serif(7.5, 20) + top_arm(14.5) + thin(0.5, 0, 0, 4.4)
    'U' => thick(0, 0, 0, 13)
      + arc(6.5, 13, 6.5, 7, 90, 180)
      + curve([(6.5, 20, 0), (11.3, 18, 0), (13, 13, 0), (13, 0, 0)])
      + serifs([0, 13], [])
    'V' => thick(0, 0, 7.1, 20) + thin(7.5, 20, 14.5, 0) + serifs([0, 14.5], [])
    'W' => thick(0, 0, 5.4, 20)
      + thin(5.8, 20, 11, 0)
      + thick(11.4, 0, 16.8, 20)
      + thin(17.2, 20, 22.6, 0)
      + serifs([0, 22.6], [])
    'X' => thick(0.3, 0, 13, 20) + thin(12.7, 0, 0, 20) + serifs([0.3, 12.7], [0, 13])
    'Y' => thick(0, 0, 6.8, 11.3)
      + thin(13.6, 0, 7.2, 11.3)
      + thick(6.8, 11.3, 6.8, 20)
      + serifs([0, 13.6], [6.8])
    'Z' => thin(0.5, 4.4, 1, 0) + bar(1, 12, 0) + thick(11.6, 0, 1, 20) + bottom_arm(12.5)
    '&' => curve(knot) + bar(15.5, 19, 20) + serif(15.5, 9)
    else => panic("only A to Z and & have shapes")
  }
}

// A place across and down, and the weight there.
type Node = (F32, F32, F32)

const winding: [Node; _] = [
  (10.2, 3, 0), (8.2, 0.7, 0), (5, 0, 0), (1.7, 1.4, 0.1), (0.8, 4.8, 0.6), (3, 8.2, 1),
  (8, 11.2, 1), (10.4, 15, 0.7), (9.1, 18.6, 0.1), (5.4, 20, 0), (2.2, 19.2, 0), (0.2, 17, 0),
]

// The ampersand, from its foot up around its head, down around its belly and out along its arm.
const knot: [Node; _] = [
  (15.5, 20, 0.7), (10.5, 14.3, 1), (5.2, 7.6, 0.9), (3.8, 3.4, 0.4), (7, 0, 0), (10.4, 3, 0.3),
  (8.2, 7, 0), (3, 10.4, 0.2), (0.6, 15, 0.9), (2.4, 19, 0.4), (7, 20, 0), (12.2, 16, 0),
  (15.5, 9, 0),
]

fn thin(x: F32, y: F32, to_x: F32, to_y: F32) -> List<Line> {
  [Line { from: vec2(x, y), to: vec2(to_x, to_y), weight: 0 }]
}

fn thick(x: F32, y: F32, to_x: F32, to_y: F32) -> List<Line> {
  [Line { from: vec2(x, y), to: vec2(to_x, to_y), weight: 1 }]
}

fn stem(x: F32) -> List<Line> { thick(x, 0, x, height) }

fn bar(left: F32, right: F32, y: F32) -> List<Line> { thin(left, y, right, y) }

fn serif(x: F32, y: F32) -> List<Line> { bar(x - 3.2, x + 3.2, y) }

fn serifs(at_top: [F32], at_foot: [F32]) -> List<Line> {
  at_top.flat_map(x => serif(x, 0)) + at_foot.flat_map(x => serif(x, height))
}

fn spine() -> List<Line> { stem(0) + serifs([0], [0]) }

fn top_arm(length: F32) -> List<Line> { bar(0.5, length, 0) + thin(length, 0, length + 0.5, 4.4) }

fn middle_arm() -> List<Line> { bar(0, 7.2, 9.7) + thin(7.2, 7.7, 7.2, 11.7) }

fn bottom_arm(length: F32) -> List<Line> {
  bar(0.5, length, 20) + thin(length, 20, length + 1, 15.2)
}

// The round part of a B, D, P or R, which hangs from the spine.
fn bowl(top: F32, bottom: F32, reach: F32) -> List<Line> {
  half = (bottom - top) / 2
  x = reach - half * 0.95
  bar(0, x, top) + arc(x, top + half, reach - x, half, -90, 90) + bar(0, x, bottom)
}

// Part of an oval, clockwise in degrees from its right. It's thick at its sides, as a pen leaves
// it. An oval that's left open on the right thins toward the opening.
fn arc(x: F32, y: F32, across: F32, down: F32, from: F32, to: F32) -> List<Line> {
  joined(24, t => {
    angle = mix(from, to, t) * F32(pi) / 180
    weight = if from > 0 and cos(angle) > 0 { 0 } else { cos(angle).powi(2) }
    Vec3.of(vec2(x, y) + direction(angle) * vec2(across, down), weight)
  })
}

// A Catmull-Rom spline, which passes through each node.
fn curve(nodes: [Node]) -> List<Line> {
  var lines = List<Line>()
  for k in 0..nodes.size - 1 {
    [a, b, c, d] = [
      node_at(nodes, k - 1),
      node_at(nodes, k),
      node_at(nodes, k + 1),
      node_at(nodes, k + 2),
    ]
    lines.append(joined(4, t => {
      b + ((c - a) + (a * 2 - b * 5 + c * 4 - d) * t + ((b - c) * 3 + d - a) * (t * t)) * (t / 2)
    }))
  }

  lines
}

fn node_at(nodes: [Node], index: Int) -> Vec3 {
  (x, y, weight) = nodes[index.clamp(0, nodes.size - 1)]
  vec3(x, y, weight)
}

// `path` gives a place and a weight for each number from 0 to 1.
fn joined(pieces: Int, path: fn(F32) -> Vec3) -> List<Line> {
  List.filled_by(pieces, k => {
    (from, to) = (path(F32(k) / F32(pieces)), path(F32(k + 1) / F32(pieces)))
    Line { from: from.xy(), to: to.xy(), weight: saturate((from.z + to.z) / 2) }
  })
}
