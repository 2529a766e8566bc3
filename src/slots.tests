// Builds chains of versions in which Ann has one shift or none.
import ./histories { Duty, Published }

// In hours from the start of the first day.
pub table Slot   | start: Int | end: Int {
  off            | 0          | 0
  early          | 3          | 11
  short          | 7          | 10
  morning        | 7          | 11
  day            | 7          | 15
  long           | 7          | 19
  nudged         | 9          | 17
  afternoon      | 11         | 15
  late           | 15         | 23
  long_night     | 19         | 31
  night          | 23         | 31
  next_day       | 31         | 39
  next_long      | 31         | 43
  next_afternoon | 35         | 39
  next_late      | 39         | 47
  next_night     | 47         | 55
}

pub fn Slot.has(self, hour: Int) -> Bool { @start <= hour < @end }

fn Slot.shifts(self) -> List<Duty> {
  if self == :off { [] } else { [Duty { nurse: :ann, start: @start * 60, end: @end * 60 }] }
}

// Returns a version for each slot. They're `gap` apart, and the first is the posted roster.
pub fn chain(slots: [Slot], first_edit: Moment, gap: Duration) -> List<Published> {
  List.filled_by(slots.size, at => Published {
    at: first_edit + gap * (at - 1),
    shifts: slots[at].shifts(),
  })
}
