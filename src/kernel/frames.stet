// Turns the filters' output, which has a row for each sample, into a frame for each lane.

part of kernel

// A frame of every lane, with two samples in each item. That halves the work of sorting it by lane.
type Pairs = [[u32; lane_count]; pair_count]

// A table that's too loud clips, as it would in any audio output.
inline fn pack(first: F32, second: F32) -> u32 {
  claim i16.wrap(result) == first.to_int_clamped(-32_767, 32_767)
  claim i16.wrap(result >> 16) == second.to_int_clamped(-32_767, 32_767)

  // Needed by slow/release.sh: without this lemma, an importer may not find the proof.
  proof halves_read_back(
    first.to_int_clamped(-32_767, 32_767),
    second.to_int_clamped(-32_767, 32_767),
  )

  low = u32.wrap(first.to_int_clamped(-32_767, 32_767))
  high = u32.wrap(second.to_int_clamped(-32_767, 32_767))
  (low & 0xffff) | (high <<% 16)
}

inline fn unpack(pairs: Pairs, edit frames: [Frame; lane_count]) {
  claim every lane: Lane {
    every at in 0..pair_count { is_split(pairs[at][lane], frames[lane], at) }
  }

  var by_lane = [[u32(0); pair_count]; lane_count]
  for lane in 0..lane_count {
    invariant every done in 0..lane {
      every at in 0..pair_count { by_lane[done][at] == pairs[at][done] }
    }

    for at in 0..pair_count { by_lane[lane][at] = pairs[at][lane] }
  }

  for lane in 0..lane_count {
    invariant every done in 0..lane {
      every at in 0..pair_count { is_split(pairs[at][done], frames[done], at) }
    }

    for at in 0..pair_count {
      invariant every done in 0..at { is_split(pairs[done][lane], frames[lane], done) }

      frames[lane][2 * at] = i16.wrap(by_lane[lane][at])
      frames[lane][2 * at + 1] = i16.wrap(by_lane[lane][at] >> 16)
    }
  }
}
