part of rules

spec fn is_timed_by(page: Page, all: [ModelLine]) -> Bool {
  every passage in page.passages() { is_timed_by_its_speaker(passage, all) }
}

proof fn a_page_keeps_frames_apart(all: [ModelLine], count: Int) {
  require 0 <= count <= all.size
  decreases count
  claim is_timed_by(Page {}.add_all(all[..count]), all)

  if count > 0 { a_page_keeps_frames_apart(all, count - 1) }
}
