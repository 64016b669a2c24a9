import ./editions { current }
import ./entries { day, delivery }

fn advances(count: Int) -> Text {
  List.filled(count, Text(`{"day":"2026-11-02","action":{"advance":["Ana",5]}}`)).join(",")
}

// A file of three entries, with these members to say which editions they're of.
fn file_with(marks: Str) -> Text {
  `{"title":"Old",` + marks + `"entries":[` + advances(3) + "]}"
}

test "a file says where each edition begins, and one from before an edition has none of it" {
  (marks, expected) = each(
    ("", "original original original"),
    (`"adds_up_gains":true,`, "summed_gains summed_gains summed_gains"),
    (`"adds_up_gains":true,"old_entries":1,`, "summed_gains signed_changes signed_changes"),
    (
      `"adds_up_gains":true,"old_entries":1,"third_edition_from":2,`,
      "summed_gains signed_changes exact_gains",
    ),
    (
      `"adds_up_gains":true,"old_entries":2,"third_edition_from":0,`,
      "summed_gains summed_gains exact_gains",
    ),
    (`"old_entries":9,"third_edition_from":9,`, "original original original"),
  )

  journal = json.decode<Saved>(file_with(marks)).journal()
  expect journal.entries.map(entry => entry.edition.name).join(" ") == expected
}

test "a backup is written with the names that earlier releases read" {
  var season = json.decode<Season>(file_with(`"old_entries":1,`))
  season.record(day, :advance("Ana", 5))
  expect json.encode(season)
    == `{"title":"Old","is_example":false,"adds_up_gains":true,"old_entries":1,`
      + `"third_edition_from":3,"entries":[`
      + advances(4)
      + `],"taken_back":[],"pay_taken_back":[]}`
}

test "a new entry is of the latest edition" {
  var season = Season("Test")
  season.record(day, delivery("Ana", 10.0))
  expect season.journal.entries[0].edition == current and Edition.all.last() == current
}
