// Values that are worked on in parallel again and again, each by the same core if possible.
//
// A parallel loop over a few costly items gives them to whichever cores come first. A worker that
// changes core has to fetch its queue and history from the last one's cache, which can cost more
// than the threads gain. A long loop of mostly cheap items is instead divided into the same ranges
// each time. So the members sit far apart in a long list. Only speed depends on this.

const spacing = 32

pub type Crew<T: Owned> { seats: List<Box<T>?>, pub readonly size: Size }

pub fn Crew.new(size: Size, make: fn(Int) -> T) -> Crew<T> {
  var seats = List<Box<T>?>()
  for number in 0..size {
    seats.push(Box.of(make(number)))
    for _ in 1..spacing { seats.push(none) }
  }

  Crew { seats, size }
}

pub inline fn Crew.at(self, number: Int) -> edit T {
  (@seats[number * spacing] else panic("each member has a seat")).value
}

pub inline fn Crew.sum(self, f: fn(T) -> Int) -> Int {
  var total = 0
  for number in 0..@size { total += f(@at(number)) }
  total
}

pub inline fn Crew.each(edit self, f: fn(edit T)) {
  for number in 0..@size { f(edit @at(number)) }
}

pub fn Crew.edit_two(edit self, first: Int, second: Int, f: fn(edit T, edit T)) {
  @seats.edit_two(first * spacing, second * spacing, (edit a, edit b) => {
    f(
      edit (a else panic("each member has a seat")).value,
      edit (b else panic("each member has a seat")).value,
    )
  })
}

pub fn Crew.each_in_parallel(edit self, f: pure fn(edit T)) {
  @seats.parallel_each((_, edit seat) => if edit seat is some(member) { f(edit member.value) })
}
