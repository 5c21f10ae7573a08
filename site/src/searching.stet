// A table searches its rows' fields, such as `draft` and 2026-01, and not what its cells draw.
// There are two ways to give it a row's words:
//
// - For a new table, wrap its rows with `worded`, as the board and Accounts do. That works for any
//   words, even those that only the page can work out, such as a month in the reader's language.
// - The list by age can have 300,000 rows, and `worded` would copy them all, which took the screen
//   from 0.9 s to 1.5 s with 50,000. Its only extra words are its badges, which are fixed, so its
//   `Standing` has a `written_as`. That has to be beside the type, in src/ageing.stet. Only do the
//   same for a table that's as large.
import fields
import format

// The record's fields keep their names. One column has to list "words" in its `also_shows`.
pub data Worded<T> { record: format.Flat<T>, words: Text }

pub Worded<T: fields.Fields> is fields.Fields

pub fn worded<T: Copy + Owned>(records: [T], words_of: fn(T) -> List<Text>) -> List<Worded<T>> {
  records.map(it => Worded { record: format.Flat(it), words: words_of(it).join(" ") })
}
