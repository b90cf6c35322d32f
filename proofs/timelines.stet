// Why a leap's turns go in at the right place: its last second's entries are those at the diary's
// end that have the pet's age.

part of timeline

// Where the entries for one age begin, at the end of a diary.
spec fn start_of_second(diary: [Entry], age: Int) -> Int {
  claim 0 <= result <= diary.size

  last = diary.last() else return 0
  if last.age == age { start_of_second(diary[..diary.size - 1], age) } else { diary.size }
}

proof fn second_is_found(earlier: [Entry], ending: [Entry], age: Int) {
  require earlier.size == 0 or earlier[earlier.size - 1].age < age
  require every entry in ending { entry.age == age }
  decreases ending.size

  claim start_of_second(earlier + ending, age) == earlier.size

  if ending.size > 0 { second_is_found(earlier, ending[..ending.size - 1], age) }
}
