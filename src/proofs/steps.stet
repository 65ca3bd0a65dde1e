// Facts about any list of steps.
part of shape

proof fn only_repeats_take_nothing(steps: [Step], left: Int) {
  decreases steps.size
  claim leaves(steps, [], left)
    == (0 <= left <= steps.size and every i in 0..steps.size - left { steps[i].repeats() })

  if steps.size > 0 { only_repeats_take_nothing(steps[1..], left) }
}

pub proof fn texts_join(steps: [Step], a: [u8], middle: Int, b: [u8]) {
  decreases steps.size + a.size
  require leaves(steps, a, middle), accepts(steps[steps.size - middle..], b)
  claim accepts(steps, a + b)

  if a.size == 0 and steps.size == middle { return }
  if steps[0].repeats() and leaves(steps[1..], a, middle) {
    texts_join(steps[1..], a, middle, b)
  } else {
    texts_join(after_a_byte(steps), a[1..], middle, b)
  }
}

// How many steps are left after the first `size` bytes.
pub spec fn left_after(steps: [Step], text: [u8], size: Int) -> Int {
  decreases steps.size + text.size
  require accepts(steps, text), 0 <= size <= text.size
  claim leaves(steps, text[..size], result) and accepts(steps[steps.size - result..], text[size..])

  if size == 0 { return steps.size }
  if steps[0].repeats() and accepts(steps[1..], text) { return left_after(steps[1..], text, size) }
  prove text[..size][1..] == text[1..][..size - 1]
  left_after(after_a_byte(steps), text[1..], size - 1)
}

// How many bytes the steps of `a` take.
spec fn taken_by_first(a: [Step], b: [Step], text: [u8]) -> Int {
  decreases a.size + text.size
  require accepts(a + b, text)
  claim 0 <= result <= text.size and accepts(a, text[..result]) and accepts(b, text[result..])

  if a.size == 0 { return 0 }
  prove (a + b)[1..] == a[1..] + b
  if a[0].repeats() and accepts(a[1..] + b, text) { return taken_by_first(a[1..], b, text) }
  rest = taken_by_first(after_a_byte(a), b, text[1..])
  prove text[..rest + 1][1..] == text[1..][..rest]
  rest + 1
}

proof fn steps_join(a: [Step], first: [u8], b: [Step], second: [u8]) {
  decreases a.size + first.size
  require accepts(a, first), accepts(b, second)
  claim accepts(a + b, first + second)

  if a.size == 0 { return }
  if a[0].repeats() and accepts(a[1..], first) {
    steps_join(a[1..], first, b, second)
  } else {
    steps_join(after_a_byte(a), first[1..], b, second)
  }
}

// Some text for a hole that has to stand for all but the last `left` steps.
pub spec fn filler(steps: [Step], left: Int) -> [u8] {
  decreases steps.size
  require 0 <= left <= steps.size
  claim leaves(steps, result, left)

  if steps.size == left { return [] }
  rest = filler(steps[1..], left)
  if steps[0].repeats() { return rest }
  byte: u8 = match steps[0] {
    :slash => '/'
    :one(:exactly(wanted)) => wanted
    else => '1'
  }

  prove ([byte] + rest)[1..] == rest
  [byte] + rest
}
