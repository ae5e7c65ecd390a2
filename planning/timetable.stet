// Finds the earliest times for a growing list of events, given limits on the gaps between them.
// Adding an event can put off earlier ones, as when a rack has to go into a bath later so as not to
// wait too long for the robot. This is known as a simple temporal network.

// The event that a timetable starts with, whose time never changes.
pub const origin = 0

// The time of an event, plus an offset.
pub data Bound { event: Size, offset: Int }

pub fn Bound.plus(self, more: Int) -> Bound { Bound { event: @event, offset: @offset + more } }

type Change = added_event | added_push(Size) | delayed(Size, Int)

pub type Timetable {
  times: List<Int>,
  // For each event, the events that have to be at least `offset` later. That can be negative.
  pushes: List<List<Bound>>,
  changes: List<Change> = [],
}

pub fn Timetable.new(start: Int) -> Timetable { Timetable { times: [start], pushes: [[]] } }

pub fn Timetable.time_of(self, event: Size) -> Int { @times[event] }

// Returns the earliest time that's no earlier than any of the bounds, nor than the origin.
pub fn Timetable.earliest(self, not_before: [Bound]) -> Int {
  var time = @times[origin]
  for bound in not_before { time = max(time, @times[bound.event] + bound.offset) }
  time
}

// Adds the next event. If no times would meet all the bounds, it returns false and changes nothing.
pub fn Timetable.add(edit self, not_before: [Bound], not_after: [Bound]) -> Bool {
  event = @times.size
  @times.push(@earliest(not_before))
  @pushes.push(not_after.map(bound => Bound { event: bound.event, offset: -bound.offset }))
  @changes.push(:added_event)
  for bound in not_before {
    @pushes[bound.event].push(Bound { event, offset: bound.offset })
    @changes.push(:added_push(bound.event))
  }

  if @spread_delays(event) { return true }
  @remove_last()
  false
}

// The older events were consistent, so any contradiction runs through the new one. It shows up as a
// delay that comes back to the new event, or that reaches the origin.
fn Timetable.spread_delays(edit self, newest: Size) -> Bool {
  var delayed = Deque<Size>.of([newest])
  while delayed.pop_front() is some(event) {
    for push in @pushes[event] {
      time = @times[event] + push.offset
      if time <= @times[push.event] { continue }
      if push.event == newest or push.event == origin { return false }
      @changes.push(:delayed(push.event, @times[push.event]))
      @times[push.event] = time
      delayed.push_back(push.event)
    }
  }

  true
}

// Takes back the last event that was added, and the delays that it caused.
pub fn Timetable.remove_last(edit self) {
  loop {
    match @changes.pop() else panic("an event has been added") {
      :delayed(event, time) => @times[event] = time
      :added_push(event) => _ = @pushes[event].pop()
      :added_event => break
    }
  }

  _ = @times.pop()
  _ = @pushes.pop()
}
