// What the claims say about plain lists. None of this is compiled.

pub spec fn first_of<T: Exact>(list: [T], count: Int) -> [T] {
  list[..min(max(count, 0), list.size)]
}

pub spec fn last_of<T: Exact>(list: [T], count: Int) -> [T] {
  list[list.size - min(max(count, 0), list.size)..]
}

// Some copies of a list, one after another.
pub spec fn repeated<T: Exact>(unit: [T], times: Int) -> [T] {
  claim result.size == unit.size * max(times, 0)

  if times <= 0 { [] } else { repeated(unit, times - 1) + unit }
}

pub proof fn repeats_add<T: Exact>(unit: [T], a: Int, b: Int) {
  require a >= 0, b >= 0
  claim identical(repeated(unit, a + b), repeated(unit, a) + repeated(unit, b))

  if b > 0 { repeats_add(unit, a, b - 1) }
}

pub proof fn item_of_repeat<T: Exact>(unit: [T], times: Int, at: Int) {
  require unit.size > 0, 0 <= at < unit.size * times
  claim identical(repeated(unit, times)[at], unit[at % unit.size])

  repeats_add(unit, at / unit.size + 1, times - at / unit.size - 1)
}
