// Times the pen along a line. Steady circles can't change direction suddenly, so a corner that's
// taken at full speed costs hundreds of them. Here the pen moves like a car instead: it starts from
// rest, brakes for bends and stops at the end. Time is in units that make its acceleration 1 pixel.
import ./geometry { Stroke, distance }

// Speeds are set at stations that are at most this many pixels apart.
const widest_spacing = 2.0

// This has the pen's speed and its time of arrival at each station.
pub type Pace { spacing: F64, speeds: List<F64>, times: List<F64> }

pub fn Pace.new(line: Stroke) -> Pace {
  length = line.length()
  stretches = max((length / widest_spacing).ceil().to_int() else panic("a length is finite"), 2)
  spacing = length / F64(stretches)
  stations = line.points_at(List.filled_by(stretches + 1, i => spacing * F64(i)))

  var speeds = List.filled(stretches + 1, 0.0)
  for i in 1..stretches {
    speeds[i] = speed_after(speeds[i - 1], spacing)

    // A bend of radius r can be taken at the square root of r, and r is spacing² / bend.
    bend = distance(stations[i + 1] - stations[i], stations[i] - stations[i - 1])
    if bend > 0.0 { speeds[i] = min(speeds[i], spacing / bend.sqrt()) }
  }

  // Braking is speeding up, seen backward.
  for i in reverse 1..stretches {
    speeds[i] = min(speeds[i], speed_after(speeds[i + 1], spacing))
  }

  var times: List<F64> = [0.0]
  if length > 0.0 {
    for i in 0..stretches {
      times.push(times[i] + 2.0 * spacing / (speeds[i] + speeds[i + 1]))
    }
  }

  Pace { spacing, speeds, times }
}

fn speed_after(speed: F64, length: F64) -> F64 { (speed * speed + 2.0 * length).sqrt() }

pub fn Pace.duration(self) -> F64 { @times[@times.size - 1] }

// Returns how far along the line the pen has come.
pub fn Pace.distance_at(self, time: F64) -> F64 {
  require time >= 0.0

  passed = @times.partition_point(arrival => arrival <= time) - 1
  behind = @spacing * F64(passed)
  if passed == @times.size - 1 { return behind }

  since = time - @times[passed]
  acceleration = (@speeds[passed + 1] - @speeds[passed]) / (@times[passed + 1] - @times[passed])
  behind + since * (@speeds[passed] + acceleration * since / 2.0)
}
