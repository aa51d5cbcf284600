part of rules

proof fn noise_matches_nothing(noise: Wording, other: Wording) {
  require is_noise(noise.codes)
  claim not noise.matches(other) and not other.matches(noise)

  prove marks_in(noise.codes) == noise.codes.size
}
