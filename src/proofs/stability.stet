part of stability

proof fn no_higher_is_transitive(a: Point, b: Point, c: Point) {
  require is_no_higher(a, b), is_no_higher(b, c)
  claim is_no_higher(a, c)
}
