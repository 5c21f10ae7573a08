// A table searches its rows' fields, such as `draft` and 2026-01, and not what its cells draw. So
// each row is given the words for its statuses and months too.
import fields
import format

// The record's fields keep their names. One column has to list "words" in its `also_shows`.
pub data Worded<T> { record: format.Flat<T>, words: Text }

pub Worded<T: fields.Fields> is fields.Fields

pub fn worded<T: Copy + Owned>(records: [T], words_of: fn(T) -> List<Text>) -> List<Worded<T>> {
  records.map(it => Worded { record: format.Flat(it), words: words_of(it).join(" ") })
}
