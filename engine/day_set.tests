type Day = Int where 0 <= it < max_days

test "a set of days agrees with a plain list" (changes: [(Day, Bool)], from: Day) {
  var days = DaySet.new(), model = List<Int>()
  for (day, is_kept) in changes {
    days.add(day)
    model.push(day)
    if not is_kept {
      days.remove(day)
      model.retain(other => other != day)
    }

    for start in [0, from, day, day + 1, max_days] {
      expect days.first_from(start) == model.filter(other => other >= start).min()
    }
  }
}
