// What's meant for the teacher stays off the test, or else there's a warning.
import ./bank { Bank }
import ./layout
import ./samples { read_checked }
import ./sheets { Heading }
import ./versions { Version }

fn sheet_of(found: Bank) -> Text {
  sheets.test_sheet(layout.lay_out(Version { groups: found.groups }), Heading {
    title: "",
    version: 1,
  })
}

test "a star isn't silently printed because there's an answer line too" {
  found = read_checked("1. Why?\na. x\nb. y\nAnswer: A\n2. How?\na. tin*\nb. iron\nAnswer: A")
  expect not sheet_of(found).has('*') or not found.warnings.is_empty()
}
