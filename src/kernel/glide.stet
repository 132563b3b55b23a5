// Glides each lane's tuning from one sound to the next, a step before each frame.

part of kernel

// A count of frames. The longest sounds have more than an F32 can count by ones.
pub type Countdown = u32 where it < u32.max_value()

// A Drive for each lane.
data Drives { power: Row = zeros, boost_root: Row = zeros }

spec fn Drives.get(self, lane: Lane) -> Drive {
  Drive { power: @power[lane], boost_root: @boost_root[lane] }
}

inline fn Drives.amplitude(self, lane: Lane) -> F32 {
  @power[lane].sqrt() * (@boost_root[lane] * @boost_root[lane])
}

// A Tuning for each lane.
data Tunings {
  buzz: Drives = Drives {},
  hiss: Drives = Drives {},
  pole_real: Stages = [zeros; resonance_count],
  pole_imaginary: Stages = [zeros; resonance_count],
  radius_squared: Stages = [zeros; resonance_count],
  gain_root: Stages = [zeros; resonance_count],
  reach: Stages = [zeros; resonance_count],
}

spec fn Tunings.get(self, lane: Lane) -> Tuning {
  filters = [
    @filter(0, lane),
    @filter(1, lane),
    @filter(2, lane),
    @filter(3, lane),
    @filter(4, lane),
  ]
  Tuning { buzz: @buzz.get(lane), hiss: @hiss.get(lane), filters }
}

spec fn Tunings.filter(self, stage: Stage, lane: Lane) -> Filter {
  Filter {
    pole_real: @pole_real[stage][lane],
    pole_imaginary: @pole_imaginary[stage][lane],
    radius_squared: @radius_squared[stage][lane],
    gain_root: @gain_root[stage][lane],
    reach: @reach[stage][lane],
  }
}

inline fn Tunings.set(edit self, lane: Lane, tuning: Tuning) {
  claim every at: Lane {
    identical(@get(at), if at == lane { tuning } else { (old self).get(at) })
  }

  put(edit @buzz.power, lane, tuning.buzz.power)
  put(edit @buzz.boost_root, lane, tuning.buzz.boost_root)
  put(edit @hiss.power, lane, tuning.hiss.power)
  put(edit @hiss.boost_root, lane, tuning.hiss.boost_root)
  for stage in 0..resonance_count {
    put(edit @pole_real[stage], lane, tuning.filters[stage].pole_real)
    put(edit @pole_imaginary[stage], lane, tuning.filters[stage].pole_imaginary)
    put(edit @radius_squared[stage], lane, tuning.filters[stage].radius_squared)
    put(edit @gain_root[stage], lane, tuning.filters[stage].gain_root)
    put(edit @reach[stage], lane, tuning.filters[stage].reach)
  }
}

// Rewrites the whole row, since a store of just one item would stall the row's next load.
inline fn put<T: Plain>(edit row: [T; lane_count], lane: Lane, value: T) {
  claim every at: Lane {
    identical(row[at], if at == lane { value } else { (old row)[at] })
  }

  for at in 0..lane_count {
    row[at] = if u32(at) == u32(lane) { value } else { row[at] }
  }
}

// Moves a lane to a new tuning in even steps, with this many frames in between.
pub simd fn Kernel.glide_to(edit self, lane: Lane, tuning: Tuning, frames: Countdown) {
  claim identical(@throat(lane), (old self).throat(lane).aimed_at(tuning, frames))
  claim @differs_only_in(lane, old self)

  @target.set(lane, tuning)
  put(edit @glide_frames, lane, frames)
}

// Moves the tunings on by a frame, and returns how much of each filter's ringing to keep.
inline fn Kernel.glide(edit self) -> Stages {
  claim every lane: Lane {
    identical(
      @throat_with(lane, @sources, scaled(@real, result), scaled(@imaginary, result)),
      (old self).throat(lane).glided(),
    )
  }

  var remaining = zeros, kept = [zeros; resonance_count]
  for lane in 0..lane_count {
    invariant identical(self, Kernel { ..old self, glide_frames: @glide_frames })
    invariant every at: Lane {
      frames = (old @glide_frames)[at]
      if at < lane {
        identical(remaining[at], F32(frames) / F32(frames + 1))
          and @glide_frames[at] == max(frames, 1) - 1
      } else {
        @glide_frames[at] == frames
      }
    }

    frames = @glide_frames[lane]
    remaining[lane] = F32(frames) / F32(frames + 1)
    @glide_frames[lane] = max(frames, 1) - 1
  }

  approach(edit @now.buzz.power, @target.buzz.power, remaining)
  approach(edit @now.buzz.boost_root, @target.buzz.boost_root, remaining)
  approach(edit @now.hiss.power, @target.hiss.power, remaining)
  approach(edit @now.hiss.boost_root, @target.hiss.boost_root, remaining)
  spec before = self
  for stage in 0..resonance_count {
    invariant identical(self, Kernel { ..before, now: @now })
    invariant identical(@now.buzz, before.now.buzz) and identical(@now.hiss, before.now.hiss)
    invariant every lane: Lane {
      every at: Stage {
        from = (old @now).filter(at, lane)
        next = blended(from, @target.filter(at, lane), remaining[lane])
        if at < stage {
          identical(@now.filter(at, lane), next)
            and identical(kept[at][lane], ringing_kept(from, next))
        } else {
          identical(@now.filter(at, lane), from)
        }
      }
    }

    approach(edit @now.pole_real[stage], @target.pole_real[stage], remaining)
    approach(edit @now.pole_imaginary[stage], @target.pole_imaginary[stage], remaining)
    approach(edit @now.radius_squared[stage], @target.radius_squared[stage], remaining)
    hold_out(
      edit @now.pole_real[stage],
      edit @now.pole_imaginary[stage],
      @now.radius_squared[stage],
    )
    approach(edit @now.gain_root[stage], @target.gain_root[stage], remaining)
    reach_before = @now.reach[stage]
    approach(edit @now.reach[stage], @target.reach[stage], remaining)
    kept[stage] = damping(reach_before, @now.reach[stage])
  }

  prove every lane: Lane {
    throat = (old self).throat(lane)
    every at: Stage {
      identical(@now.filter(at, lane), throat.glided().now.filters[at])
        and identical(scaled(@real, kept)[at][lane], throat.glided().real[at])
        and identical(scaled(@imaginary, kept)[at][lane], throat.glided().imaginary[at])
    }
  }

  kept
}

// Moves each pole out toward its radius. This falls a little short and never goes beyond, so the
// filter stays stable, and it needs no division or square root.
inline fn hold_out(edit real: Row, edit imaginary: Row, radius_squared: Row) {
  claim every lane: Lane {
    (a, b) = ((old real)[lane], (old imaginary)[lane])
    stretch = (radius_squared[lane] - a.mul_add(a, b * b)).mul_add(0.5, 1.0)
    identical(real[lane], a * stretch) and identical(imaginary[lane], b * stretch)
  }

  for lane in 0..lane_count {
    (a, b) = (real[lane], imaginary[lane])
    stretch = (radius_squared[lane] - a.mul_add(a, b * b)).mul_add(0.5, 1.0)
    real[lane] = a * stretch
    imaginary[lane] = b * stretch
  }
}

// A filter still rings with what it was given before. Where the new tuning would make that ringing
// louder, this turns it down by as much.
inline fn damping(reach_before: Row, reach_after: Row) -> Row {
  claim every lane: Lane {
    (before, after) = (reach_before[lane], reach_after[lane])
    identical(result[lane], if after > before { before / after } else { 1.0 })
  }

  var kept = zeros
  for lane in 0..lane_count {
    (before, after) = (reach_before[lane], reach_after[lane])
    kept[lane] = if after > before { before / after } else { 1.0 }
  }

  kept
}

inline fn scaled(stages: Stages, factors: Stages) -> Stages {
  claim every stage: Stage {
    every lane: Lane {
      identical(result[stage][lane], stages[stage][lane] * factors[stage][lane])
    }
  }

  var products = stages
  for stage in 0..resonance_count {
    for lane in 0..lane_count {
      products[stage][lane] = stages[stage][lane] * factors[stage][lane]
    }
  }

  products
}

// Leaves the `remaining` share of the distance to the target.
inline fn approach(edit row: Row, target: Row, remaining: Row) {
  claim every lane: Lane {
    identical(row[lane], ((old row)[lane] - target[lane]).mul_add(remaining[lane], target[lane]))
  }

  for lane in 0..lane_count {
    row[lane] = (row[lane] - target[lane]).mul_add(remaining[lane], target[lane])
  }
}
