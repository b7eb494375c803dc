// A list of upper bounds, in which it's quick to find the next that's high enough.

import ./comb { Offset, max_size }

// This bound rules nothing out.
pub const unknown = max_size

const group_size = 64

// A group's peak is the highest of its values, so a search passes a low group in one step.
pub type Ceilings { pub readonly values: List<Offset> = [], peaks: List<Offset> = [] }
  claim @peaks.size == @values.size.ceil_div(group_size)
  claim every index, value in @values { value <= @peaks[index / group_size] }

pub fn Ceilings.new() -> Ceilings { Ceilings {} }

// Returns the first index from `from` on whose value is at least `need`, or else the list's size.
pub fn Ceilings.first_reaching(self, from: Size, need: Int) -> Size {
  proved require from <= @values.size
  claim never panics
  claim from <= result <= @values.size and every index in from..result { @values[index] < need }
  claim result == @values.size or @values[result] >= need

  for group in from / group_size..@peaks.size {
    invariant every passed in from..min(group * group_size, @values.size) { @values[passed] < need }

    if @peaks[group] < need { continue }
    for index in max(from, group * group_size)..min((group + 1) * group_size, @values.size) {
      if @values[index] >= need { return index }
    }
  }

  @values.size
}

pub fn Ceilings.set(edit self, index: Size, value: Offset) {
  proved require index < @values.size
  claim never panics
  claim @values == (old @values).with_item_at(index, value)

  (group, was) = (index / group_size, replace(edit @values[index], value))
  if value >= @peaks[group] {
    @peaks[group] = value
  } else if was == @peaks[group] {
    @peaks[group] = peak_of(@values, group)
  }
}

pub fn Ceilings.insert(edit self, index: Size, value: Offset) {
  proved require index <= @values.size
  claim never panics
  claim @values == (old @values)[..index] + [value] + (old @values)[index..]

  @values.insert(index, value)
  regroup(edit @peaks, @values, index / group_size)
}

pub fn Ceilings.remove(edit self, index: Size) {
  proved require index < @values.size
  claim never panics
  claim @values == (old @values).without(index)

  _ = @values.remove(index)
  regroup(edit @peaks, @values, index / group_size)
}

// Works out the peaks again, from the group `first` on.
fn regroup(edit peaks: List<Offset>, values: [Offset], first: Size) {
  peaks.truncate(first)
  for group in first..values.size.ceil_div(group_size) { peaks.push(peak_of(values, group)) }
}

fn peak_of(values: [Offset], group: Size) -> Offset {
  var peak: Offset = 0
  for index in group * group_size..min((group + 1) * group_size, values.size) {
    peak = max(peak, values[index])
  }

  peak
}
