part of rules

spec fn is_timed_by(page: Page, all: [PlainLine]) -> Bool {
  every passage in page.passages() { is_timed_by_its_speaker(passage, all) }
}

proof fn a_line_times_only_its_speaker(page: Page, all: [PlainLine], at: Int) {
  require is_timed_by(page, all), 0 <= at < all.size
  claim is_timed_by(page.add(all[at]), all)
}

proof fn a_page_keeps_frames_apart(all: [PlainLine], count: Int) {
  require 0 <= count <= all.size
  decreases count
  claim is_timed_by(Page {}.add_all(all[..count]), all)

  if count > 0 {
    a_page_keeps_frames_apart(all, count - 1)
    a_line_times_only_its_speaker(Page {}.add_all(all[..count - 1]), all, count - 1)
  }
}
