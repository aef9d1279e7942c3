// Where things are on the map. A mile is about five of its units.
import math { pi, tau }
import shading { Vec2, cos, random, sin, vec2 }
import ../rules/country { Line, Town }

pub const size = vec2(1400, 1110)

// `yard` is the middle of the goods platforms and `label` of the town's name, both from the
// station.
pub data Site { station: Vec2, yard: Vec2, label: Vec2 }

fn site_at(x: F32, y: F32, yard: (F32, F32), label: (F32, F32)) -> Site {
  station = vec2(x, y)
  Site { station, yard: station + vec2(yard.0, yard.1), label: station + vec2(label.0, label.1) }
}

pub table site(town: Town) -> Site {
  :skarn       => site_at(280, 170, (-98, 0), (0, -60))
  :highfell    => site_at(550, 130, (55, 95), (0, -58))
  :tarnwick    => site_at(200, 410, (-68, 68), (-76, -26))
  :greyscar    => site_at(460, 370, (108, -18), (-66, -44))
  :northgate   => site_at(790, 230, (88, 78), (4, -62))
  :threeways   => site_at(720, 520, (92, 82), (-88, 16))
  :wendle      => site_at(360, 640, (125, -22), (-76, -10))
  :saltby      => site_at(1050, 140, (108, -12), (-10, -58))
  :aldmoor     => site_at(1010, 410, (66, 88), (-66, -42))
  :eastport    => site_at(1270, 330, (-84, 98), (42, -56))
  :kingsferry  => site_at(1250, 600, (-110, 40), (72, 34))
  :marlow      => site_at(940, 690, (84, 80), (78, -16))
  :westhaven   => site_at(190, 840, (128, -22), (-52, 38))
  :barleigh    => site_at(630, 770, (62, 78), (-88, 16))
  :port_regent => site_at(470, 950, (-6, -112), (0, 42))
  :pippin      => site_at(800, 930, (72, 72), (-50, 42))
  :lowmouth    => site_at(1140, 880, (92, 48), (-36, 42))
}

// A line's course. It bows to one side of the straight way by `bow`, and snakes by `sway`.
pub data Course { start: Vec2, end: Vec2, bow: F32, sway: F32 }

pub fn course(line: Line) -> Course {
  Course {
    start: site(line.start).station,
    end: site(line.end).station,
    bow: (random(Int(line) + 7) - 0.5) * 30,
    sway: (random(Int(line) + 70) - 0.5) * 20,
  }
}

pub fn Course.length(self) -> F32 { (@end - @start).length() }

fn Course.forward(self) -> Vec2 { (@end - @start) / @length() }

// `share` runs from 0 at the start to 1 at the end.
fn Course.offset(self, share: F32) -> F32 { @bow * sin(pi * share) + @sway * sin(tau * share) }

fn Course.slope(self, share: F32) -> F32 {
  (@bow * pi * cos(pi * share) + @sway * tau * cos(tau * share)) / @length()
}

pub fn Course.point(self, share: F32) -> Vec2 {
  @start.mix(@end, share) + @forward().perpendicular() * @offset(share)
}

pub fn Course.heading(self, share: F32) -> Vec2 {
  (@forward() + @forward().perpendicular() * @slope(share)).normalize_or_zero()
}

// How far a point is along the line (x), and how far it is to one side (y).
pub fn Course.locate(self, point: Vec2) -> Vec2 {
  along = (point - @start).dot(@forward())
  share = along / @length()
  slope = @slope(share)
  aside =
    ((point - @start).dot(@forward().perpendicular()) - @offset(share)) / (1 + slope * slope).sqrt()
  vec2(along + aside * slope, aside)
}

pub fn Course.distance_to(self, point: Vec2) -> F32 {
  place = @locate(point)
  if place.x < 0 { return (point - @start).length() }
  if place.x > @length() { return (point - @end).length() }
  place.y.abs()
}

test "each line is drawn about as long as its miles" {
  for line in Line.all {
    expect (course(line).length() / 5 - F32(line.miles)).abs() < 5
  }
}

test "a point on a line is located on it" {
  for line in Line.all {
    beside = course(line).point(0.3) + course(line).heading(0.3).perpendicular() * 6
    expect (course(line).locate(beside) - vec2(course(line).length() * 0.3, 6)).length() < 0.5
  }
}
