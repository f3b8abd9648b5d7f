// The weekly lists. Changing them leaves her answers and stars alone, as Notebook claims.
part of notebook

pub fn Notebook.add_week(edit self, entries: List<Entry>, today: time.Date, name: Str = "") {
  claim @weeks == old @weeks + [Week { id: old @next_id, begun: today, entries, name }]

  @weeks.push(Week { id: @next_id, begun: today, entries, name })
  @next_id += 1
}

// If another tab has changed or deleted the week, this adds a new one, so that no typing is lost.
pub fn Notebook.rewrite_week(edit self, opened: Week, entries: List<Entry>, name: Str) {
  claim any kept in @weeks { kept.entries == entries and kept.name == name }

  // Nothing is replaced but what the parent had in front of them.
  claim every index, other in old @weeks { other == opened or @weeks.get(index) == other }
  claim if (old @weeks).has(opened) { @weeks.size == old @weeks.size }

  if @weeks.find(opened) is some(index) {
    @weeks[index] = Week { ..opened, entries, name }
  } else {
    @add_week(entries, opened.begun, name: name)
  }
}

// If another tab has changed or deleted the week, this too adds a new one. That goes just behind
// the one that she's practicing, since a name mustn't move her to another list.
pub fn Notebook.rename_week(edit self, opened: Week, name: Str) {
  // Only the name of what the parent had in front of them is replaced.
  claim if (old @weeks).find(opened) is some(index) {
    @weeks == (old @weeks)[..index] + [Week { ..opened, name }] + (old @weeks)[index + 1..]
  } else {
    last = max((old @weeks).size - 1, 0)
    @weeks
      == (old @weeks)[..last] + [Week { ..opened, id: old @next_id, name }] + (old @weeks)[last..]
  }

  // She goes on practicing the same list, with the same words.
  claim if (old @weeks).last() is some(before) {
    @weeks.last() is some(after) and after.id == before.id and after.entries == before.entries
  }

  if @weeks.find(opened) is some(index) {
    @weeks[index].name = name
  } else {
    @add_week(opened.entries, opened.begun, name: name)
    if @weeks.size > 1 { @weeks.swap(@weeks.size - 2, @weeks.size - 1) }
  }
}

pub fn Notebook.choose_week(edit self, id: Int) {
  claim is_permutation(@weeks, old @weeks)
  claim if @weeks.any(week => week.id == id) { @weeks.last()?.id == id }

  @weeks.sort_by(week => week.id == id)
}

// Her answers stay, so that a word she has practiced is never offered as new.
pub fn Notebook.remove_week(edit self, id: Int) {
  claim @weeks == (old @weeks).filter(week => week.id != id)
  claim @tests == (old @tests).filter(marked => marked.week_id != id)

  @weeks.retain(week => week.id != id)
  @tests.retain(marked => marked.week_id != id)
}
