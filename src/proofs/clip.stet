// What `cut` knows partway through the startups.
part of clip

spec fn is_cut_before(
  done: Int,
  began_in_time: Bool,
  clip: Clip,
  log: [u8],
  startups: [Startup],
  window: Window,
  tolerance: Tolerance,
) -> Bool {
  (every entry in clip.entries { is_genuine(log, startups, entry) })
    and if done <= startups.size and are_in_order(log, startups, tolerance) {
      (every i in 0..done {
        if may_reach(startups, i, window, tolerance) {
          has_all_of(bytes_of(log, startups[i]), startups[i], i, window, clip.entries)
        }
      })
        and clip.covers_start
          == (began_in_time
            and every i in 0..done { has_its_start(log, startups, i, window, tolerance) })
        and clip.covers_end
          == (done < startups.size or goes_after(log, startups, window, tolerance))
    }
}
