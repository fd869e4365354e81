// The arithmetic behind comparing two ranges of shades.
part of shade

proof fn squares_grow(small: Int, large: Int) {
  claim if 0 <= small and (small <= large or small <= -large) { small * small <= large * large }
}
