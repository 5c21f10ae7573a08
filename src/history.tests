import ../share/item { Portion }
import ./office { day, entry }

// The names under which a reopening, a ruling and its withdrawal are sent.
fn sent_names(portion: Portion) -> List<Text> {
  clearing = Clearing { date: day("2026-11-10"), reason: "Credited", portion }
  cleared = Forerunner { entry: entry("Old", 480, "2026-06-01"), clearing }
  sequels: List<Sequel> = [:reopening(480), :ruling("Seen"), :withdrawal]
  sequels.map(it => Text(json.encode(it.deed(cleared)).split('"').list()[1]))
}

test "deeds about a whole item and about a portion keep their shapes and their names" {
  expect sent_names(:whole) == ["reopened", "ruled", "withdrew_ruling"]
  expect sent_names(:part(300, some(180)))
    == ["reopened_part", "ruled_on_part", "withdrew_ruling_on_part"]
  expect sent_names(:all_parts)[1..] == ["ruled_on_part", "withdrew_ruling_on_part"]
}
